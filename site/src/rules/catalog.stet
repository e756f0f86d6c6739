// The papers on sale. The merchants, the papers and the prices are all made up.
import ./job { Percent }
import ./paper { Grams, Microns, PackPrice, PackSize, Paper, Shade, Sheet }

pub table Merchant | title: Str              | city: Str {
  cerro            | "Papelera Cerro Arriba" | "Valparaíso"
  chucao           | "Casa Chucao"           | "Santiago"
  garua            | "Molino Garúa"          | "Valdivia"
  salar            | "Bodega El Salar"       | "La Serena"
}

// Sheets are named for their grain and their short side, in centimeters.
const long_77 = Sheet { width: 1100, height: 770, grain: :horizontal }
const long_72 = Sheet { width: 1020, height: 720, grain: :horizontal }
const long_66 = Sheet { width: 960, height: 660, grain: :horizontal }
const long_62 = Sheet { width: 920, height: 620, grain: :horizontal }
const long_50 = Sheet { width: 700, height: 500, grain: :horizontal }
const short_77 = Sheet { width: 1100, height: 770, grain: :vertical }
const short_70 = Sheet { width: 1000, height: 700, grain: :vertical }
const short_64 = Sheet { width: 880, height: 640, grain: :vertical }
const short_46 = Sheet { width: 640, height: 460, grain: :vertical }

pub table Stock | title: Str     | merchant: Merchant | paper: Paper {
  bond_puerto   | "Bond Puerto"  | :cerro             | sold(long_77, :white, 75, 96, 86, 500, 59_900)
  ahuesado      | "Ahuesado"     | :cerro             | sold(long_77, :ivory, 80, 108, 90, 250, 38_500)
  ascensor      | "Ascensor"     | :cerro             | sold(short_77, :ivory, 80, 108, 90, 250, 39_900)
  gaviota       | "Gaviota"      | :cerro             | sold(long_62, :white, 106, 132, 94, 250, 36_900)
  roneo         | "Roneo"        | :cerro             | sold(short_70, :gray, 60, 102, 88, 500, 41_500)
  volantin      | "Volantín"     | :cerro             | sold(long_66, :white, 50, 62, 76, 500, 64_900)
  pluma         | "Pluma"        | :chucao            | sold(long_62, :cream, 70, 140, 91, 250, 31_900)
  pluma_doble   | "Pluma Doble"  | :chucao            | sold(short_70, :cream, 90, 180, 95, 250, 47_500)
  alameda       | "Alameda"      | :chucao            | sold(long_72, :natural, 90, 117, 92, 250, 44_900)
  verjurado     | "Verjurado"    | :chucao            | sold(short_70, :ivory, 100, 140, 93, 125, 49_900)
  cordillera    | "Cordillera"   | :chucao            | sold(long_72, :white, 130, 118, 97, 250, 62_500)
  opalina       | "Opalina"      | :chucao            | sold(short_64, :white, 150, 172, 98, 100, 32_900)
  alerce        | "Alerce"       | :garua             | sold(long_66, :natural, 100, 150, 94, 125, 33_500)
  neblina       | "Neblina"      | :garua             | sold(short_64, :gray, 90, 126, 96, 200, 34_900)
  ulmo          | "Miel de Ulmo" | :garua             | sold(long_62, :cream, 115, 201, 97, 125, 36_500)
  trapo         | "Trapo"        | :garua             | sold(long_50, :natural, 140, 245, 98, 50, 21_900)
  junco         | "Junco"        | :garua             | sold(short_46, :natural, 85, 130, 89, 100, 10_900)
  salitre       | "Salitre"      | :salar             | sold(short_77, :white, 90, 112, 91, 250, 42_900)
  camanchaca    | "Camanchaca"   | :salar             | sold(long_72, :gray, 120, 168, 98, 125, 35_900)
  papaya        | "Papaya"       | :salar             | sold(short_64, :cream, 80, 120, 89, 500, 57_900)
  alpaca        | "Alpaca"       | :salar             | sold(long_66, :ivory, 180, 290, 99, 100, 45_900)
}

fn sold(
  sheet: Sheet,
  shade: Shade,
  grams: Grams,
  caliper: Microns,
  opacity: Percent,
  pack_size: PackSize,
  pack_price: PackPrice,
) -> Paper {
  Paper { sheet, shade, grams, caliper, opacity, pack_size, pack_price }
}

// The page calls a horizontal grain "long", which is only right if the long side is the width.
expect Stock.all.all(stock => stock.paper.sheet.width > stock.paper.sheet.height)

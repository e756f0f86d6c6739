// A paper as a merchant sells it: sheets of one size and grain, in sealed packs. The press may
// already have some of those sheets.
import ./job { Percent }

// A direction on a sheet that lies on the table with its long side toward you.
pub type Axis = horizontal | vertical

pub type SheetSide = Int where 1 <= it <= 2000
pub type Grams = Int where 1 <= it <= 400
pub type Microns = Int where 1 <= it <= 600
pub type PackSize = Int where 1 <= it <= 1000
pub type PackPrice = Int where 1 <= it <= 10_000_000
pub type SheetsOnHand = Int where 0 <= it <= 10_000

pub data Sheet { width: SheetSide, height: SheetSide, grain: Axis }

pub type Shade = white | natural | ivory | cream | gray

pub data Paper {
  sheet: Sheet,
  shade: Shade,
  // The weight of a square meter.
  grams: Grams,
  // The thickness of one leaf.
  caliper: Microns,
  opacity: Percent,
  pack_size: PackSize,
  // In Chilean pesos, with tax.
  pack_price: PackPrice,
  // Whole, uncut sheets that are already paid for. The catalog's papers have none.
  on_hand: SheetsOnHand = 0,
}

pub fn Paper.with_on_hand(self, sheets: SheetsOnHand) -> Paper { Paper { ..self, on_hand: sheets } }

// To the nearest tenth of a millimeter, with halves going up.
pub fn Paper.thickness(self, leaves: Int) -> Int { (leaves * @caliper + 50) / 100 }

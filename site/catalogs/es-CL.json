{
  "site/src/app.Say.title: Paper for a Small Book": "Papel para un libro pequeño",
  "site/src/app.Say.tagline: Every paper, shown as the book it would make.": "Cada papel, convertido en el libro que sería.",
  "site/src/app.Say.hint: Paper folds best along its grain, so here the grain always follows the spine. Open a paper to see its folds and sums.": "El papel se dobla mejor a favor de la fibra, así que aquí la fibra siempre sigue el lomo. Abre un papel para ver sus plegados y sus cuentas.",
  "site/src/app.Say.copy_link: Copy link": "Copiar enlace",
  "site/src/app.Say.damaged_link: That link is damaged, so this isn't the book that it was made for.": "Ese enlace está dañado, así que este no es el libro que traía.",
  "site/src/app.Say.more: Filters and workshop": "Filtros y taller",
  "site/src/app.Say.small_print: The merchants, papers and prices are made up. Costs are in Chilean pesos with IVA, for the inside paper only, and spines are measured without a cover.": "Los proveedores, los papeles y los precios son inventados. Los costos están en pesos chilenos con IVA y cubren solo el papel interior. El lomo se mide sin tapas.",
  "site/src/numbers.JobNumber.width: Page width": "Ancho de página",
  "site/src/numbers.JobNumber.height: Page height": "Alto de página",
  "site/src/numbers.JobNumber.pages: Pages": "Páginas",
  "site/src/numbers.JobNumber.copies: Copies": "Ejemplares",
  "site/src/numbers.JobNumber.spoilage: Spoilage": "Merma",
  "site/src/numbers.JobNumber.trim: Page trim": "Refile",
  "site/src/numbers.JobNumber.sheet_margin: Sheet trim": "Escuadre",
  "site/src/views/book_picture.Say.open_book: The book on {paper}, lying open": "El libro en {paper}, abierto",
  "site/src/views/book_picture.Say.spine: spine": "de lomo",
  "site/src/views/card.Say.sections: Sections": "Cuadernillos",
  "site/src/views/card.Say.blanks: Blank pages": "En blanco",
  "site/src/views/fold_mark.Say.your_fold: Your fold": "Tu plegado",
  "site/src/views/card.Say.sheets: Sheets": "Pliegos",
  "site/src/views/card.Say.waste: Waste": "Pérdida",
  "site/src/views/card.Say.compare: Compare": "Comparar",
  "site/src/views/card.Say.compare_paper: Compare {paper}": "Comparar {paper}",
  "site/src/views/card.Say.packs: {count, plural, one {# pack} other {# packs}} of {size}": "{count, plural, one {# paquete} other {# paquetes}} de {size}",
  "site/src/views/comparison.Say.nothing: Tick “Compare” on a few papers, and their books and cutting diagrams will stand side by side here.": "Marca «Comparar» en algunos papeles y aquí verás sus libros y sus cortes, lado a lado.",
  "site/src/views/comparison.Say.cheapest: The cheapest of these": "El más barato de estos",
  "site/src/views/comparison.Say.dearer: {amount} more": "{amount} más",
  "site/src/views/copy_button.Say.copied: Copied.": "Copiado.",
  "site/src/views/copy_button.Say.refused: This browser wouldn't copy it.": "Este navegador no permitió copiarlo.",
  "site/src/views/corrections.Say.correct: Correct {entries}.": "Corrige {entries}.",
  "site/src/views/corrections.Say.outdated: These figures aren't for what you typed, so don't order or cut by them.": "Estas cifras no corresponden a lo que escribiste, así que no las uses para pedir ni para cortar.",
  "site/src/views/details.Say.packs: {count, plural, one {# pack} other {# packs}} of {size} sheets": "{count, plural, one {# paquete} other {# paquetes}} de {size} pliegos",
  "site/src/views/details.Say.close: Close": "Cerrar",
  "site/src/views/details.Say.print: Print": "Imprimir",
  "site/src/views/details.Say.copy_order: Copy the order": "Copiar el pedido",
  "site/src/views/details.Say.heft: {microns} µm a leaf · {grams, number} g a book": "{microns} µm por hoja · {grams, number} g por libro",
  "site/src/views/details.Say.run: For {job}": "Para {job}",
  "site/src/views/details.Say.nothing_to_buy: There's nothing to buy.": "No hay nada que comprar.",
  "site/src/views/diagram.Say.spine: Spine": "Lomo",
  "site/src/views/diagram.Say.pieces: {count, plural, one {# piece} other {# pieces}} of {pages} pages from each sheet": "{count, plural, one {# pieza} other {# piezas}} de {pages} páginas por pliego",
  "site/src/views/diagram.Say.sheets: {count, plural, one {# sheet} other {# sheets}} cut for {pages} pages": "{count, plural, one {# pliego cortado} other {# pliegos cortados}} para {pages} páginas",
  "site/src/views/diagram.Say.cut: Cut": "Corte",
  "site/src/views/diagram.Say.crease: Fold": "Doblez",
  "site/src/views/diagram.Say.grain: Grain": "Fibra",
  "site/src/views/diagram.Say.offcut: Offcut": "Despunte",
  "site/src/views/filters.Say.spine: Spine thickness": "Grosor del lomo",
  "site/src/views/filters.Say.cheapest: Cheapest first": "Más barato primero",
  "site/src/views/filters.Say.paper: The paper": "El papel",
  "site/src/views/filters.Say.clear: Clear filters": "Quitar filtros",
  "site/src/views/filters.Say.shade: Shade": "Tono",
  "site/src/views/filters.Say.opacity: Opacity": "Opacidad",
  "site/src/views/filters.Say.thinnest_spine: Thinnest spine": "Lomo mínimo",
  "site/src/views/filters.Say.thickest_spine: Thickest spine": "Lomo máximo",
  "site/src/views/filters.Say.unlimited: any": "sin límite",
  "site/src/views/filters.Say.at_least: at least {limit}": "desde {limit}",
  "site/src/views/filters.Say.at_most: at most {limit}": "hasta {limit}",
  "site/src/views/filters.Say.between: {least} to {most}": "{least} a {most}",
  "site/src/views/filters.Say.order: Order": "Orden",
  "site/src/views/filters.Say.least_waste: Least waste first": "Menor pérdida primero",
  "site/src/views/filters.Say.fewest_blanks: Fewest blank pages first": "Menos páginas en blanco",
  "site/src/views/filters.Say.thinnest: Thinnest first": "Más delgado primero",
  "site/src/views/filters.Say.thickest: Thickest first": "Más grueso primero",
  "site/src/views/filters.Say.most_opaque: Most opaque first": "Más opaco primero",
  "site/src/views/filters.Say.none_match: No paper passes all of your filters.": "Ningún papel cumple todos tus filtros.",
  "site/src/views/filters.Say.show_all: Show every paper": "Mostrar todos los papeles",
  "site/src/views/fold_chooser.Say.blanks: {count, plural, one {# blank page} other {# blank pages}}": "{count, plural, one {# página en blanco} other {# páginas en blanco}}",
  "site/src/views/fold_chooser.Say.sheets: {count, plural, one {# sheet} other {# sheets}}": "{count, plural, one {# pliego} other {# pliegos}}",
  "site/src/views/fold_chooser.Say.folds: Folds tried": "Plegados probados",
  "site/src/views/fold_chooser.Say.fold: {pages}-page sections": "Cuadernillos de {pages}",
  "site/src/views/fold_chooser.Say.recommended: Best buy": "Conviene",
  "site/src/views/fold_chooser.Say.follow: Follow the best buy": "Seguir el plegado que conviene",
  "site/src/views/fold_chooser.Say.too_large: Larger than this sheet": "No cabe en este pliego",
  "site/src/views/fold_chooser.Say.against_grain: Fits only against the grain": "Solo cabe a contrafibra",
  "site/src/views/fold_chooser.Say.too_large_for_press: Too large for your press": "No cabe en tu prensa",
  "site/src/views/fold_chooser.Say.too_heavy: Too many folds for a paper this heavy": "Demasiados dobleces para este gramaje",
  "site/src/views/fold_chooser.Say.does_not_add_up: Doesn't add up to a section": "No suma un cuadernillo exacto",
  "site/src/views/fold_chooser.Say.too_thick_to_sew: Too thick to sew": "Demasiado grueso para coser",
  "site/src/views/fold_chooser.Say.too_thick_to_staple: Too thick to staple": "Demasiado grueso para corchetear",
  "site/src/views/fold_chooser.Say.pieces: {pages}-page pieces": "Piezas de {pages} páginas",
  "site/src/views/job_form.Say.book: The book": "El libro",
  "site/src/views/job_form.Say.equal_sections: Keep all sections equal": "Todos los cuadernillos iguales",
  "site/src/views/job_form.Say.workshop: The workshop": "El taller",
  "site/src/views/job_form.Say.trim_hint: Each page is trimmed at its head, foot and fore edge, and each sheet on all four sides.": "Cada página se refila en la cabeza, el pie y el frente. Cada pliego se escuadra por sus cuatro lados.",
  "site/src/views/job_form.Say.press: Press": "Prensa",
  "site/src/views/job_form.Say.binding: Binding": "Encuadernación",
  "site/src/views/ledger.Say.spine: Spine": "Lomo",
  "site/src/views/ledger.Say.sections: Sections": "Cuadernillos",
  "site/src/views/ledger.Say.blanks: Blank pages": "En blanco",
  "site/src/views/ledger.Say.sheets: Sheets": "Pliegos",
  "site/src/views/ledger.Say.waste: Waste": "Pérdida",
  "site/src/views/ledger.Say.packs: Packs": "Paquetes",
  "site/src/views/ledger.Say.paper: Paper": "Papel",
  "site/src/views/ledger.Say.papers: Papers": "Papeles",
  "site/src/views/ledger.Say.cost: Cost": "Costo",
  "site/src/views/toolbar.Say.views: Views": "Vistas",
  "site/src/views/toolbar.Say.books: Books": "Libros",
  "site/src/views/toolbar.Say.diagrams: Cutting": "Cortes",
  "site/src/views/toolbar.Say.ledger: Table": "Tabla",
  "site/src/views/toolbar.Say.comparison: Compare ({count})": "Comparar ({count})",
  "site/src/views/toolbar.Say.count: {shown} of {total} papers": "{shown} de {total} papeles",
  "site/src/views/left_out.Say.none_fit: No paper can make this book with the grain along its spine. Try a smaller page, less trim or a larger press.": "Ningún papel sirve para este libro con la fibra a lo largo del lomo. Prueba con una página más chica, menos refile o una prensa más grande.",
  "site/src/views/left_out.Say.unfit: No fold of this page fits with the grain on {papers}.": "Ningún plegado de esta página cabe a favor de la fibra en {papers}.",
  "site/src/views/left_out.Say.none_bind: No paper can make this book with this binding. Try another binding.": "Ningún papel sirve para este libro con esta encuadernación. Prueba con otra encuadernación.",
  "site/src/views/left_out.Say.too_thick_to_sew: Too thick to sew: {papers}.": "Queda demasiado grueso para coser en {papers}.",
  "site/src/views/left_out.Say.too_thick_to_staple: Too thick to staple: {papers}.": "Queda demasiado grueso para corchetear en {papers}.",
  "site/src/views/words.Say.white: White": "Blanco",
  "site/src/views/words.Say.natural: Natural": "Natural",
  "site/src/views/words.Say.ivory: Ivory": "Marfil",
  "site/src/views/words.Say.cream: Cream": "Crema",
  "site/src/views/words.Say.gray: Gray": "Gris",
  "site/src/views/words.Say.full_sheet: Large offset": "Offset grande",
  "site/src/views/words.Say.half_sheet: Small offset": "Offset chica",
  "site/src/views/words.Say.digital: Digital": "Digital",
  "site/src/views/words.Say.risograph: Risograph": "Risografía",
  "site/src/views/words.Say.long_grain: {size} cm, long grain": "{size} cm, fibra larga",
  "site/src/views/words.Say.short_grain: {size} cm, short grain": "{size} cm, fibra corta",
  "site/src/views/words.Say.qualities: {shade} · {grams} g/m² · {opacity}% opaque": "{shade} · {grams} g/m² · {opacity}% de opacidad",
  "site/src/views/words.Say.job: {copies, plural, one {# copy} other {# copies}} of {pages, plural, one {# page} other {# pages}}, {width} × {height} mm": "{copies, plural, one {# ejemplar} other {# ejemplares}} de {pages, plural, one {# página} other {# páginas}}, {width} × {height} mm",
  "site/src/views/words.Say.as_folded: As folded": "Tal como se pliega",
  "site/src/views/words.Say.sewn: Sewn in {pages}s": "Cosida en cuadernillos de {pages}",
  "site/src/views/words.Say.stapled: Stapled": "Corcheteada",
  "site/src/views/words.Say.nested: nested from {pieces}": "encartando {pieces}",
  "site/src/views/words.Say.on_hand: {sheets, number} on hand": "{sheets, plural, one {# guardado} other {# guardados}}",
  "site/src/views/workings.Say.sections: The sections": "Los cuadernillos",
  "site/src/views/workings.Say.blanks: {sections, plural, one {# section holds} other {# sections hold}} {pages} pages, {blanks, plural, =0 {with none left blank} other {with # left blank at the end}}.": "{sections, plural, one {# cuadernillo lleva} other {# cuadernillos llevan}} {pages} páginas, {blanks, plural, =0 {ninguna en blanco} other {con # en blanco al final}}.",
  "site/src/views/workings.Say.waste: The waste: {percent}%": "La pérdida: {percent}%",
  "site/src/views/workings.Say.packs: The packs": "Los paquetes",
  "site/src/views/workings.Say.cut: {per_book} × {printed, number} = {pieces, plural, one {# piece} other {# pieces}}. At {per_sheet} to a sheet, that is {sheets, plural, one {# sheet} other {# sheets}}.": "{per_book} × {printed, number} = {pieces, plural, one {# pieza} other {# piezas}}. A {per_sheet} por pliego, eso da {sheets, plural, one {# pliego} other {# pliegos}}.",
  "site/src/views/workings.Say.cutting: The cutting": "El corte",
  "site/src/views/workings.Say.printed: Print {printed, number} of each section: {copies, number} for the run and {spoiled, number} for spoilage.": "Imprime {printed, number} de cada cuadernillo: {copies, number} para el tiraje y {spoiled, number} de merma.",
  "site/src/views/workings.Say.piece: {pages} pages, on a piece of {width} × {height} mm": "{pages} páginas, en una pieza de {width} × {height} mm",
  "site/src/views/workings.Say.in_books: {percent}% in books": "{percent}% en libros",
  "site/src/views/workings.Say.spoiled: {percent}% spoilage": "{percent}% de merma",
  "site/src/views/workings.Say.offcuts: {percent}% trim and offcuts": "{percent}% de refile y despuntes",
  "site/src/views/workings.Say.buying: For {sheets, plural, one {# sheet} other {# sheets}}, buy {packs, plural, one {# pack} other {# packs}} of {size} at {price}. That leaves {spare, plural, =0 {no sheet} one {# sheet} other {# sheets}} over.": "Para {sheets, plural, one {# pliego} other {# pliegos}}, compra {packs, plural, one {# paquete} other {# paquetes}} de {size} a {price}. {spare, plural, =0 {No sobra ningún pliego} one {Sobra # pliego} other {Sobran # pliegos}}.",
  "site/src/views/workings.Say.stretch: With these folds, the same packs would cover {copies, number} copies.": "Con estos plegados, los mismos paquetes alcanzarían para {copies, number} ejemplares.",
  "site/src/views/workings.Say.per_copy: {price} a copy": "{price} por ejemplar",
  "site/src/views/workings.Say.page_trim: Page trim: {length} mm at the head, foot and fore edge.": "Refile: {length} mm en la cabeza, el pie y el frente.",
  "site/src/views/workings.Say.sheet_trim: Sheet trim: {length} mm on all four sides.": "Escuadre: {length} mm por los cuatro lados.",
  "site/src/views/workings.Say.press: Press: {press}.": "Prensa: {press}.",
  "site/src/views/workings.Say.slit: The folds stay closed, and must be slit by hand.": "Los dobleces quedan cerrados y hay que cortarlos a mano.",
  "site/src/views/workings.Say.printed_pieces: Print {printed, number} of each piece: {copies, number} for the run and {spoiled, number} for spoilage.": "Imprime {printed, number} de cada pieza: {copies, number} para el tiraje y {spoiled, number} de merma.",
  "site/src/views/workings.Say.binding: Binding: {binding}.": "Encuadernación: {binding}.",
  "site/src/views/workings.Say.makeup: Sections: {sections}.": "Cuadernillos: {sections}.",
  "site/src/views/workings.Say.creep: Creep: {length}. The middle pages come out that much narrower.": "Desplazamiento: {length}. Es el ancho que pierden las páginas centrales.",
  "site/src/views/workings.Say.topping_up: For {sheets, plural, one {# sheet} other {# sheets}}, with {on_hand, number} on hand, buy {packs, plural, one {# pack} other {# packs}} of {size} at {price}. That leaves {spare, plural, =0 {no sheet} one {# sheet} other {# sheets}} over.": "Para {sheets, plural, one {# pliego} other {# pliegos}}, con {on_hand, plural, one {# guardado} other {# guardados}}, compra {packs, plural, one {# paquete} other {# paquetes}} de {size} a {price}. {spare, plural, =0 {No sobra ningún pliego} one {Sobra # pliego} other {Sobran # pliegos}}.",
  "site/src/views/workings.Say.covered: For {sheets, plural, one {# sheet} other {# sheets}}, with {on_hand, number} on hand, there's nothing to buy. That leaves {spare, plural, =0 {no sheet} one {# sheet} other {# sheets}} over.": "Para {sheets, plural, one {# pliego} other {# pliegos}}, con {on_hand, plural, one {# guardado} other {# guardados}}, no hay nada que comprar. {spare, plural, =0 {No sobra ningún pliego} one {Sobra # pliego} other {Sobran # pliegos}}.",
  "site/src/views/workings.Say.stretch_on_hand: With these folds, the sheets would cover {copies, number} copies.": "Con estos plegados, los pliegos alcanzarían para {copies, number} ejemplares.",
  "site/src/views/number_field.Say.on_hand: Sheets on hand": "Pliegos guardados",
  "site/src/views/number_field.Say.range: Use a whole number from {least} to {most}.": "Usa un número entero de {least} a {most}, sin puntos.",
  "site/src/views/piece_pages.Say.title: The pages on each piece": "Las páginas de cada pieza",
  "site/src/views/piece_pages.Say.order: From the outside in. Blank pages are numbered too.": "De afuera hacia adentro. Las páginas en blanco también se numeran.",
  "site/src/views/piece_pages.Say.section: Section {number}": "Cuadernillo {number}",
  "site/src/views/piece_pages.Say.pair: {before} with {after}": "{before} con {after}",
  "deps/extra/data_table/data_table.Say.table_search: Search": "Buscar",
  "deps/extra/data_table/data_table.Say.table_filter: Filter by {column}": "Filtrar por {column}",
  "deps/extra/data_table/data_table.Say.table_filter_in_use: Filter by {column} ({count, number})": "Filtrar por {column} ({count, number})",
  "deps/extra/data_table/data_table.Say.table_yes: Yes": "Sí",
  "deps/extra/data_table/data_table.Say.table_no: No": "No",
  "deps/extra/data_table/data_table.Say.table_number: {n, number}": "{n, number}",
  "deps/extra/data_table/data_table.Say.table_reset: Reset": "Restablecer",
  "deps/extra/data_table/data_table.Say.table_columns: Columns": "Columnas",
  "deps/extra/data_table/data_table.Say.table_resize: Resize {column}": "Cambiar el ancho de {column}",
  "deps/extra/data_table/data_table.Say.table_sort: Sort by": "Ordenar por",
  "deps/extra/data_table/data_table.Say.table_unsorted: Default order": "Orden habitual",
  "deps/extra/data_table/data_table.Say.table_ascending: {column}, ascending": "{column}, ascendente",
  "deps/extra/data_table/data_table.Say.table_descending: {column}, descending": "{column}, descendente",
  "deps/extra/data_table/data_table.Say.table_sort_rank: {column}, sort {rank, number}": "{column}, orden {rank, number}",
  "deps/extra/data_table/data_table.Say.table_blank: (blank)": "(vacío)",
  "deps/extra/data_table/data_table.Say.table_loading: Loading…": "Cargando…",
  "deps/extra/data_table/data_table.Say.table_no_rows: Nothing here yet": "Aún no hay nada",
  "deps/extra/data_table/data_table.Say.table_no_matches: No results": "Sin resultados",
  "deps/extra/data_table/data_table.Say.table_no_matches_hint: Try other words, or fewer filters.": "Prueba con otras palabras o con menos filtros.",
  "deps/extra/data_table/data_table.Say.table_clear_filters: Clear filters": "Quitar filtros",
  "deps/extra/data_table/data_table.Say.table_select_row: Select {row}": "Seleccionar {row}",
  "deps/extra/data_table/data_table.Say.table_select_page: Select all rows shown": "Seleccionar las filas visibles",
  "deps/extra/data_table/data_table.Say.table_select_all: Select all {total, number}": "Seleccionar las {total, number}",
  "deps/extra/data_table/data_table.Say.table_selected: {count, number} of {total, number} selected": "{count, number} de {total, number} seleccionadas",
  "deps/extra/data_table/data_table.Say.table_clear_selection: Clear selection": "Quitar la selección",
  "deps/extra/data_table/data_table.Say.table_showing: {first, number}–{last, number} of {total, number}": "{first, number}–{last, number} de {total, number}",
  "deps/extra/data_table/data_table.Say.table_page_size: Rows per page": "Filas por página",
  "deps/extra/data_table/pagination.Say.pagination_pages: Pages": "Páginas",
  "deps/extra/data_table/pagination.Say.pagination_page: Page {page, number}": "Página {page, number}",
  "deps/extra/data_table/pagination.Say.pagination_number: {page, number}": "{page, number}",
  "deps/extra/data_table/pagination.Say.pagination_previous: Previous page": "Página anterior",
  "deps/extra/data_table/pagination.Say.pagination_next: Next page": "Página siguiente",
  "document: Paper for a Small Book": "Papel para un libro pequeño",
  "text: A change wasn't kept, because its item has been closed, replaced or removed.": "Un cambio no se guardó, porque su elemento se cerró, se reemplazó o se eliminó.",
  "text: Dismiss": "Descartar",
  "text: This isn't valid.": "Esto no es válido.",
  "text: That could be two numbers. Write {whole} or {decimal}.": "Eso puede leerse como dos números. Escribe {whole} o {decimal}.",
  "text: This page has changed, and your text may not have been saved. You had typed: “{text}”": "La página cambió y puede que tu texto no se haya guardado. Habías escrito: «{text}»",
  "text: Something went wrong.": "Algo salió mal.",
  "text: This page did not load fully.": "La página no cargó por completo.",
  "text: Reload": "Recargar",
  "text: (what you haven't saved will be lost)": "(se perderá lo que no hayas guardado)",
  "text: Minimum": "Mínimo",
  "text: Maximum": "Máximo",
  "text: Notifications": "Avisos",
  "text: This browser is too old for this page, so parts of it may not work.": "Este navegador es muy antiguo, así que partes de la página podrían fallar."
}

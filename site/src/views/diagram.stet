// Cutting diagrams. One unit of a drawing is a millimeter of the sheet.
import messages
import ../rules/catalog { Stock }
import ../rules/cutting { Line, Rect }
import ../rules/layout { Layout }
import ../rules/paper { Sheet }
import ../rules/quote { Cut, Quote }
import ./words

table Say                        | text: Literal? {
  pieces(count: Int, pages: Int) | `{count, plural, one {# piece} other {# pieces}} of {pages} pages from each sheet`
  sheets(count: Int, pages: Int) | `{count, plural, one {# sheet} other {# sheets}} cut for {pages} pages`
  cut                            | `Cut`
  crease                         | `Fold`
  spine                          | `Spine`
  grain                          | `Grain`
  offcut                         | `Offcut`
}

Say is translated

// The catalog's largest sheet, and the space around a drawing, in which the grain's arrow goes.
const largest = (1100, 770)
const border = 60

expect Stock.all.map(stock => stock.paper.sheet.width).max() == largest.0
expect Stock.all.map(stock => stock.paper.sheet.height).max() == largest.1

// A quote's main cut, and any for its smaller piece. Each has one scale for every paper.
pub view SheetPicture(quote: Quote) {
  <div class="picture cloth shade-{quote.paper.shade.name}">
    <strong>{words.sheet_name(quote.paper.sheet)}</strong>
    <CutPicture class="main-cut" cut={quote.main}/>
    if quote.last is some(last) { <CutPicture class="last-cut" cut={last}/> }
  </div>
}

view CutPicture(cut: Cut, ...figure) {
  <figure ...>
    <Diagram layout={cut.layout} frame={largest}/>
    <figcaption>
      <b>{say(:sheets(cut.sheets, cut.layout.fold.pages))}</b>
      <span>{describe(cut.layout)}</span>
    </figcaption>
  </figure>
}

fn describe(layout: Layout) -> Text { say(:pieces(layout.pieces_per_sheet(), layout.fold.pages)) }

// The sheet is centered in `frame`, or without one it fills the drawing.
pub view Diagram(layout: Layout, frame: (Int, Int)? = none) {
  whole = cutting.whole_sheet(layout)
  (width, height) = frame else (whole.width, whole.height)
  (left, top) = ((whole.width - width) / 2 - border, (whole.height - height) / 2 - border)

  <svg
    viewBox="{left} {top} {width + 2 * border} {height + 2 * border}"
    role="img"
    aria-label={describe(layout)}
  >
    <Area class="sheet" area={whole}/>
    for position, piece in cutting.pieces(layout) key position {
      <Piece layout={layout} piece={piece}/>
    }
    <Grain sheet={layout.sheet}/>
  </svg>
}

view Piece(layout: Layout, piece: Rect) {
  <g>
    <Area class="trim" area={piece}/>
    for position, spread in cutting.spreads(layout, piece) key position {
      <Area class="spread" area={spread}/>
      <Stroke class="spine-fold" ends={cutting.spine_of(layout, spread)}/>
    }
    for position, crease in cutting.creases(layout, piece) key position {
      <Stroke class="crease" ends={crease}/>
    }
    <Area class="piece" area={piece}/>
  </g>
}

// This is drawn for a horizontal grain, and has its axes swapped for a vertical one.
view Grain(sheet: Sheet) {
  is_vertical = sheet.grain == :vertical
  (along, across) = if is_vertical {
    (sheet.height, sheet.width)
  } else {
    (sheet.width, sheet.height)
  }

  <g class="grain" transform={if is_vertical { "matrix(0 1 1 0 0 0)" }}>
    // The fibers are the dashes of one line, which is as broad as the sheet.
    <line class="fibers" x1={along / 2} y1="0" x2={along / 2} y2={across} stroke-width={along}/>
    <path
      class="arrow"
      d="M {along / 2 - 90} -30 m 20 -14 l -20 14 l 20 14 m -20 -14 h 180 m -20 -14 l 20 14 l -20 14"
    />
  </g>
}

view Area(area: Rect, ...rect) {
  <rect x={area.x} y={area.y} width={area.width} height={area.height} .../>
}

view Stroke(ends: Line, ...line) {<line x1={ends.x1} y1={ends.y1} x2={ends.x2} y2={ends.y2} .../>}

pub view Legend() {
  <ul class="legend muted">
    <li><i class="key-cut"></i>{say(:cut)}</li>
    <li><i class="key-crease"></i>{say(:crease)}</li>
    <li><i class="key-spine"></i>{say(:spine)}</li>
    <li><i aria-hidden="true">"⟷"</i>{say(:grain)}</li>
    <li><i class="key-offcut"></i>{say(:offcut)}</li>
  </ul>
}

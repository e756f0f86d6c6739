// Where each piece and spread of a layout lies on its sheet, in millimeters from the top left.
// The cutting diagram draws these rectangles as they are.
import ./layout { Extent, Layout }

pub data Rect { x: Int, y: Int, width: Int, height: Int }
pub data Line { x1: Int, y1: Int, x2: Int, y2: Int }

spec fn is_inside(inner: Rect, outer: Rect, margin: Int) -> Bool {
  outer.x + margin <= inner.x
    and inner.x + inner.width + margin <= outer.x + outer.width
    and outer.y + margin <= inner.y
    and inner.y + inner.height + margin <= outer.y + outer.height
}

spec fn are_apart(a: Rect, b: Rect, gap: Int) -> Bool {
  a.x + a.width + gap <= b.x
    or b.x + b.width + gap <= a.x
    or a.y + a.height + gap <= b.y
    or b.y + b.height + gap <= a.y
}

// Measured along the grain, a spread is as long as the spine. Across it, it is two pages wide.
spec fn is_spread(rect: Rect, layout: Layout) -> Bool {
  (along, across) = match layout.sheet.grain {
    :horizontal => (rect.width, rect.height)
    :vertical => (rect.height, rect.width)
  }

  along == layout.job.height and across == 2 * layout.job.width
}

// The line runs straight from one edge of the rectangle to the opposite one.
spec fn spans(line: Line, rect: Rect) -> Bool {
  (right, bottom) = (rect.x + rect.width, rect.y + rect.height)
  if line.x1 == line.x2 {
    rect.x < line.x1 < right and line.y1 == rect.y and line.y2 == bottom
  } else {
    line.y1 == line.y2 and rect.y < line.y1 < bottom and line.x1 == rect.x and line.x2 == right
  }
}

spec fn halves(line: Line, rect: Rect) -> Bool {
  spans(line, rect)
    and line.x1 + line.x2 == 2 * rect.x + rect.width
    and line.y1 + line.y2 == 2 * rect.y + rect.height
}

spec fn clears(line: Line, rect: Rect, gap: Int) -> Bool {
  max(line.x1, line.x2) + gap <= rect.x
    or rect.x + rect.width + gap <= min(line.x1, line.x2)
    or max(line.y1, line.y2) + gap <= rect.y
    or rect.y + rect.height + gap <= min(line.y1, line.y2)
}

pub fn whole_sheet(layout: Layout) -> Rect {
  Rect { x: 0, y: 0, width: layout.sheet.width, height: layout.sheet.height }
}

fn is_on_sheet(rect: Rect, layout: Layout) -> Bool {
  sheet = layout.sheet
  rect.x >= 0
    and rect.y >= 0
    and 0 <= rect.width <= sheet.width - rect.x
    and 0 <= rect.height <= sheet.height - rect.y
}

// The pieces start in a corner, so that what is left over is as large as it can be.
pub fn pieces(layout: Layout) -> List<Rect> {
  claim never panics

  // Whoever cuts by the diagram gets every piece that the quote counts on, and each is whole.
  claim result.size == layout.pieces_per_sheet()
  claim every piece in result {
    piece.width == layout.piece.width
      and piece.height == layout.piece.height
      and is_inside(piece, whole_sheet(layout), layout.job.sheet_margin)
  }

  claim every j in 0..result.size {
    every i in 0..j { are_apart(result[i], result[j], 0) }
  }

  margin = layout.job.sheet_margin
  (width, height) = (layout.sheet.width - 2 * margin, layout.sheet.height - 2 * margin)
  grid(Rect { x: margin, y: margin, width, height }, layout.columns, layout.rows, layout.piece, 0)
}

// The spreads of one piece, at the size that they have once the book is trimmed.
pub fn spreads(layout: Layout, piece: Rect) -> List<Rect> {
  require piece.width == layout.piece.width and piece.height == layout.piece.height
  require is_on_sheet(piece, layout)
  claim never panics
  claim 4 * result.size == layout.fold.pages
  claim every spread in result { is_spread(spread, layout) }

  // Trimming never cuts into a page, since each spread has a margin of its own all around it.
  claim every spread in result { is_inside(spread, piece, layout.job.trim) }
  claim every j in 0..result.size {
    every i in 0..j { are_apart(result[i], result[j], 2 * layout.job.trim) }
  }

  (job, fold) = (layout.job, layout.fold)
  match layout.spine {
    :vertical => {
      spread = Extent { width: 2 * job.width, height: job.height }
      grid(piece, fold.across, fold.along, spread, job.trim)
    }
    :horizontal => {
      spread = Extent { width: job.height, height: 2 * job.width }
      grid(piece, fold.along, fold.across, spread, job.trim)
    }
  }
}

// The last fold, down the middle of a spread.
pub fn spine_of(layout: Layout, spread: Rect) -> Line {
  require is_on_sheet(spread, layout)
  claim never panics
  claim if layout.sheet.grain == :vertical {
    result.x1 == result.x2
  } else {
    result.y1 == result.y2
  }

  // Folding there leaves a whole page on each side.
  claim if is_spread(spread, layout) { halves(result, spread) }

  Rect { x, y, width, height } = spread
  match layout.spine {
    :vertical => Line { x1: x + width / 2, y1: y, x2: x + width / 2, y2: y + height }
    :horizontal => Line { x1: x, y1: y + height / 2, x2: x + width, y2: y + height / 2 }
  }
}

// The other folds of a piece, which run between its spreads and are opened by trimming.
pub fn creases(layout: Layout, piece: Rect) -> List<Line> {
  require piece.width == layout.piece.width and piece.height == layout.piece.height
  require is_on_sheet(piece, layout)
  claim never panics
  claim result.size == (layout.fold.across - 1) + (layout.fold.along - 1)
  claim every crease in result { spans(crease, piece) }
  claim every j in 0..result.size {
    every i in 0..j { result[i] != result[j] }
  }

  // No crease is left in a finished page, since the trim lies between them.
  claim every crease in result {
    every spread in spreads(layout, piece) { clears(crease, spread, layout.job.trim) }
  }

  Rect { x, y, width, height } = piece
  (columns, rows) = match layout.spine {
    :vertical => (layout.fold.across, layout.fold.along)
    :horizontal => (layout.fold.along, layout.fold.across)
  }

  var lines = List<Line>()
  for column in 1..columns {
    at = x + column * width / columns
    lines.push(Line { x1: at, y1: y, x2: at, y2: y + height })
  }

  for row in 1..rows {
    at = y + row * height / rows
    lines.push(Line { x1: x, y1: at, x2: x + width, y2: at })
  }

  lines
}

// Equal cells in rows, from the top left of an area, with some padding around each.
fn grid(area: Rect, columns: Int, rows: Int, cell: Extent, padding: Int) -> List<Rect> {
  proved require columns >= 1
    and rows >= 1
    and cell.width >= 0
    and cell.height >= 0
    and padding >= 0
  proved require columns * (cell.width + 2 * padding) <= area.width
  proved require rows * (cell.height + 2 * padding) <= area.height
  claim result.size == columns * rows
  claim every rect in result {
    rect.width == cell.width and rect.height == cell.height and is_inside(rect, area, padding)
  }

  claim every j in 0..result.size {
    every i in 0..j { are_apart(result[i], result[j], 2 * padding) }
  }

  List.filled_by(columns * rows, index => Rect {
    x: area.x + padding + (index % columns) * (cell.width + 2 * padding),
    y: area.y + padding + (index / columns) * (cell.height + 2 * padding),
    width: cell.width,
    height: cell.height,
  })
}

import ./job { Job }
import ./layout { lay_out }
import ./samples { sample_paper }

test "pieces start at the sheet's margin and touch each other" {
  found = pieces(lay_out(Job {}, sample_paper(), :quarto))
  expect found.map(piece => (piece.x, piece.y)) == [(10, 10), (440, 10), (10, 290), (440, 290)]
}

test "spreads lie on their sides on a long-grain sheet, with their trim between them" {
  long = lay_out(Job {}, sample_paper(grain: :horizontal), :quarto)
  expect spreads(long, pieces(long)[3]) == [
    Rect { x: 445, y: 295, width: 205, height: 270 },
    Rect { x: 660, y: 295, width: 205, height: 270 },
  ]
}

test "spreads stand upright on a short-grain sheet" {
  short = lay_out(Job {}, sample_paper(grain: :vertical), :quarto)
  expect spreads(short, pieces(short)[0]) == [
    Rect { x: 15, y: 15, width: 270, height: 205 },
    Rect { x: 15, y: 230, width: 270, height: 205 },
  ]
}

test "a piece is creased between its spreads, and each spread down its middle" {
  short = lay_out(Job {}, sample_paper(grain: :vertical), :duodecimo)
  piece = pieces(short)[0]
  expect creases(short, piece) == [
    Line { x1: 290, y1: 10, x2: 290, y2: 655 },
    Line { x1: 10, y1: 225, x2: 570, y2: 225 },
    Line { x1: 10, y1: 440, x2: 570, y2: 440 },
  ]
  expect spine_of(short, spreads(short, piece)[0]) == Line { x1: 150, y1: 15, x2: 150, y2: 220 }
}

test "the creases turn with the spreads on a long-grain sheet" {
  long = lay_out(Job {}, sample_paper(grain: :horizontal), :duodecimo)
  expect creases(long, pieces(long)[0]) == [
    Line { x1: 225, y1: 10, x2: 225, y2: 570 },
    Line { x1: 440, y1: 10, x2: 440, y2: 570 },
    Line { x1: 10, y1: 290, x2: 655, y2: 290 },
  ]
}

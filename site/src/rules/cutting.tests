import ./job { Job }
import ./layout { lay_out }
import ./samples { sample_paper }

test "pieces start at the sheet's margin and touch each other" {
  found = pieces(lay_out(Job {}, sample_paper(), :quarto))
  expect found.map(piece => (piece.x, piece.y)) == [(10, 10), (440, 10), (10, 290), (440, 290)]
}

test "spreads lie on their sides on a long-grain sheet, with their trim between them" {
  long = lay_out(Job {}, sample_paper(grain: :horizontal), :quarto)
  expect spreads(long, pieces(long)[3]) == [
    Rect { x: 445, y: 295, width: 205, height: 270 },
    Rect { x: 660, y: 295, width: 205, height: 270 },
  ]
}

test "spreads stand upright on a short-grain sheet" {
  short = lay_out(Job {}, sample_paper(grain: :vertical), :quarto)
  expect spreads(short, pieces(short)[0]) == [
    Rect { x: 15, y: 15, width: 270, height: 205 },
    Rect { x: 15, y: 230, width: 270, height: 205 },
  ]
}

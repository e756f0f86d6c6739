import ./catalog { Stock }
import ./samples { sample_paper }

test "the grain decides which way the pieces lie" {
  long = lay_out(Job {}, sample_paper(grain: :horizontal), :octavo)
  expect (long.piece, long.columns, long.rows) == (Extent { width: 430, height: 560 }, 2, 1)

  short = lay_out(Job {}, sample_paper(grain: :vertical), :octavo)
  expect (short.piece, short.columns, short.rows) == (Extent { width: 560, height: 430 }, 1, 1)
}

test "a piece may fill the sheet to its margins, and not a millimeter more" {
  // Four pages of 260 mm, each with 10 mm of trim, take all of the 1080 mm inside the margins.
  expect lay_out(Job { height: 260 }, sample_paper(), :sextodecimo).columns == 1
  expect lay_out(Job { height: 261 }, sample_paper(), :sextodecimo) fails Refusal.too_large
  expect lay_out(Job { height: 260, trim: 6 }, sample_paper(), :sextodecimo) fails Refusal.too_large
  wider_margin = Job { height: 260, sheet_margin: 11 }
  expect lay_out(wider_margin, sample_paper(), :sextodecimo) fails Refusal.too_large
}

test "a fold that would only fit across the grain is refused" {
  expect lay_out(Job {}, sample_paper(grain: :vertical), :sextodecimo) fails Refusal.against_grain
}

test "a piece that is turned has to stay inside the margins too" {
  // Turned, this piece is 880 × 612 mm, and Papaya's sheet is 880 × 640 before it is squared.
  (a5, papaya) = (Job { width: 148, height: 210 }, Stock.papaya.paper)
  expect lay_out(a5, papaya, :sextodecimo) fails Refusal.too_large
  expect lay_out(Job { ..a5, sheet_margin: 0 }, papaya, :sextodecimo) fails Refusal.against_grain
}

test "a fold has to suit the press and the weight of the paper" {
  digital = Job { press: :digital }
  expect lay_out(digital, sample_paper(), :quarto).pieces_per_sheet() == 4
  expect lay_out(digital, sample_paper(), :sexto) fails Refusal.too_large_for_press
  expect lay_out(Job {}, sample_paper(grams: 130), :octavo).pieces_per_sheet() == 2
  expect lay_out(Job {}, sample_paper(grams: 131), :octavo) fails Refusal.too_heavy
}

// What the press wants to print, and how its workshop works. Lengths are whole millimeters.
import ./binding { Binding }

pub type PageSide = Int where 50 <= it <= 500
pub type PageCount = Int where 1 <= it <= 800
pub type Copies = Int where 1 <= it <= 10_000
pub type Margin = Int where 0 <= it <= 30
pub type Percent = Int where 0 <= it <= 100

// The largest piece of paper that each kind of press can print.
pub table Press | short_side: Int | long_side: Int {
  full_sheet    | 800             | 1200
  half_sheet    | 520             | 740
  digital       | 330             | 480
  risograph     | 297             | 420
}

pub data Job {
  width: PageSide = 135,
  // The spine is as long as the page is high, even in a book that is wider than it is tall.
  height: PageSide = 205,
  pages: PageCount = 82,
  copies: Copies = 300,
  // Extra copies of every piece, for those that are ruined in printing and folding.
  spoilage: Percent = 10,
  // This comes off the head, the foot and the fore edge of each page after folding.
  trim: Margin = 5,
  // This comes off all four edges of the merchant's sheet, to square it.
  sheet_margin: Margin = 10,
  press: Press = :full_sheet,
  binding: Binding = :as_folded,
  // If this is false, one piece may be smaller than the others, and so may the last section.
  has_equal_sections: Bool = false,
}

// The pages that the pieces have to hold. Equal sewn sections are filled out with blank ones.
pub fn Job.pages_to_hold(self) -> Int {
  claim if @has_equal_sections and @binding.sewn_in is some(size) {
    result % size == 0 and @pages <= result < @pages + size
  } else {
    result == @pages
  }

  if @has_equal_sections and @binding.sewn_in is some(size) { return @pages.ceil_div(size) * size }
  @pages
}

// How many of each piece to print, so that the run survives its spoilage.
pub fn Job.copies_to_print(self) -> Int {
  claim result * 100 >= @copies * (100 + @spoilage)
  claim (result - 1) * 100 < @copies * (100 + @spoilage)

  @copies + (@copies * @spoilage).ceil_div(100)
}

expect Job { copies: 300, spoilage: 10 }.copies_to_print() == 330
expect Job { copies: 101, spoilage: 1 }.copies_to_print() == 103
expect Job { copies: 7, spoilage: 0 }.copies_to_print() == 7

// Papers with round numbers, for tests whose answers are worked out by hand.
import ./paper { Axis, Grams, PackSize, Paper, Sheet }

pub fn sample_paper(
  grain: Axis = :horizontal,
  grams: Grams = 80,
  pack_size: PackSize = 100,
) -> Paper {
  Paper {
    sheet: Sheet { width: 1100, height: 770, grain },
    shade: :ivory,
    grams,
    caliper: 100,
    opacity: 90,
    pack_size,
    pack_price: 20_000,
  }
}

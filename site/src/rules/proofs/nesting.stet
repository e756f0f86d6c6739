// The lemmas behind the claims in nesting.stet.
part of nesting

proof fn wrapping_keeps_the_order(outer: Nested, inside: [Nested]) {
  require outer.before.first <= outer.before.last < outer.after.first <= outer.after.last
  require read_through(inside) == range_list(outer.before.last + 1, outer.after.first)
  claim read_through([outer] + inside) == range_list(outer.before.first, outer.after.last + 1)
}

proof fn pieces_add_up_to_their_sections(quote: Quote) {
  spec sizes = quote.sections()
  spec main = quote.pieces.main.pages
  spec last = sizes[sizes.size - 1]
  claim every size in sizes[..sizes.size - 1] {
    size == sizes[0] and size >= main and size % main == 0
  }

  claim last >= quote.pieces.last.pages and (last - quote.pieces.last.pages) % main == 0
  claim (sizes.size - 1) * sizes[0] + last
    == quote.pieces.main_count * main + quote.pieces.last.pages
}

# Paper for a Small Book

A paper catalog for a poetry press in Chile. It shows each of 21 made-up papers as the book that it
would make, with the sheets needed, the waste, the spine and the cost in whole packs. It runs in the
browser with no server, in English or Spanish.

It's written in Stet, whose pages are experimental, and it has only been tried in Chromium.

    stet run --watch    # serves it at http://127.0.0.1:8080 (needs Node 22.15 or later)
    stet prove          # proves the rules
    stet test           # runs the tests, a few of them in Chromium
    stet test --scripts # also prints the built site to PDF, and checks its pages
    stet release        # writes the site to site/dist

The site needs a web host, and works in any folder there. It doesn't run from a file on the disk.

## Using it

1. Enter the page size, the pages, the copies and the binding. The workshop's spoilage, trim and press
   are below.
2. Filter by shade, opacity and spine. See what's left as books, as cutting diagrams or in a table.
   A book with one smaller piece has two cuts. Each cut gives its pages and its sheets.
3. Tick **Compare** on a few papers to stand them side by side, with their figures above their pictures.
   The browser's Print puts them one below another, each whole and at one scale, on further pages if
   need be.
4. Open a paper to see the six folds that were tried, why any was refused, and the sums from pages to
   packs. There you can enter its sheets on hand, choose another fold, copy the order or print a sheet
   for the workshop. The order's last line names the run that it's for.
5. **Copy link** to send the book, the chosen folds, the sheets on hand and the shortlist, or bookmark
   one link for each run. Without a link, the page opens with the sheets on hand that were entered in this
   browser, and with the book, folds and shortlist that were changed last, so bookmark yours before you
   change someone else's. The filters aren't kept.

## The rules

These are proved, for every job that can be entered and any paper. The files are in site/src/rules.
A sheet is cut into *pieces*, which are folded and bound as *sections*. A *spread* is two leaves that
meet at the spine, and the *best buy* is the way of folding that the page recommends for a paper.

- **Every offered layout fits its sheet.** Its pieces lie inside the sheet's margins and don't
  overlap, and every page has its own trim at the head, foot and fore edge (layout, cutting).
- **The grain runs along the spine,** on every page of every layout. The spine's fold halves each
  spread, and no other crease comes nearer to a page than its trim (layout, cutting).
- **Every section holds a multiple of four pages.** The sections add up to the book's pages and its
  blank ones, and no section is wholly blank. They have the sizes that the binding asks for. In a
  book that's bound "As folded", each piece is a section (pieces, sections, quote).
- **Nested and gathered as listed, the pieces give every page once, in order.** They're just the pieces
  that the quoted sheets are cut for, and any smaller one wraps the last section (nesting).
- **No sewn section is over 3.0 mm thick, and no stapled book over 5.0,** to the nearest tenth and with
  the blank pages counted (quote).
- **The sheets on hand and the packs cover the run and its spoilage, and no pack is unnecessary.** With
  the cutting diagrams that are shown, one pack fewer would fall short. If you chose the fold, another
  fold may take fewer. There's nothing to buy just when the sheets on hand are enough (quote).
- **More sheets on hand never make a catalog paper cost more,** with or without a chosen fold, and never
  leave it out. Each paper is quoted with its own sheets on hand, and no other's. Setting them changes
  nothing else in the plan, and choosing a fold or ticking a paper leaves them alone (shelf, plan).
- **A change replaces no kept count but the one that was entered.** The rest of what's kept becomes that
  tab's book, folds and shortlist. Taking back a refused entry gives just what was kept before it. If the
  kept plan has changed meanwhile, it touches only that entry's count, and only if that's still as it
  was typed (keeping). Which of these the page does, and when, is only tested.
- **A fold is refused just when it can't be made, and the reason is true:** its piece fits the sheet
  neither way, fits only against the grain, doesn't fit the press, the paper is too heavy, it doesn't
  add up to a section, or every way of using it is too thick. The first of those that applies is given
  (layout, search).
- **The reason for leaving a paper out is true.** It's too thick just when it can be folded, but every
  book that it makes is too thick to bind. Any other paper that's left out has no fold that fits its
  sheet with the grain, unless no paper can be folded at all (layout, search).
- **The best buy takes the fewest packs,** of all the ways to make the book on that paper that the
  decisions below allow. Ties go to the fewest pieces, then blank pages, then sheets, and then to the
  smaller fold. So it may not cut the fewest sheets, even when they're your own. A fold that you choose
  gets its best last piece, by the same order (search).
- **Mixing folds couldn't save the best buy a pack.** One pack fewer would fall short even if every
  sheet were filled with rows of spreads, and the book had the fewest blank pages it could (search).
- **Every paper that can make the book is listed,** with its chosen fold if that works, and otherwise
  with the best buy. A book that isn't the best buy is marked "Your fold". That the catalog never marks
  a best buy is only tested. Choosing a fold puts it in the plan. Choosing a fold, clearing one or
  ticking a paper changes no other paper (shelf, plan).
- **The cost is the price of the packs to buy,** and the cost per copy is right to the peso. The sheets
  left over count those on hand. So does "the same packs would cover", which gives the longest run with
  the same folds, up to 10,000 copies (quote, measures).
- **The spine, the creep, the weight and the waste are right** to the nearest tenth of a millimeter,
  gram and percent, with the blank pages counted. No share of the paper is negative (measures).
- **The filters leave just the papers of the chosen shades, opacity and spine.** A paper that's right at
  a limit stays in. They come in the order that's named, and the cheaper of two that tie is first (shelf).

The proofs take the catalog, the presses' sizes, the sewn sections' sizes and each fold's heaviest paper
as given. Quoting, nesting, measuring, filtering and sorting are proved never to panic, and so is
placing the shapes on a sheet. That the views don't is only tested, up to the largest job. The ranges of
what's typed or linked are checked as the page runs.

The proofs don't cover what's typed or drawn, or the text that's saved or put in a link. These are
only tested:

- **That the diagrams show the proved shapes.** Page tests read back every piece, spread, spine and
  crease, for both cuts of each paper and for each fold. In Chromium they measure a sheet of each grain,
  on screen and with the print styles.
- **That the page shows the proved figures.** One job is typed in, and every card and row is compared
  with the slow model below. One paper's sums, the copied order and the refusals are read back in
  both languages. The filters' controls and the comparison are tried on worked examples.
- **What's shown of a sewn or stapled book.** Its sections, pieces, creep and list of pages, and the
  papers that are left out, are read back for worked examples.
- **What's shown of the sheets on hand, and how they're typed and kept.** The card, the row, the sums
  and the order are read back for worked examples. So are refused entries, and that the numbers outlast
  an order, printing, a change of job, a reload and a link.
- **That only a change or an accepted entry changes what the browser keeps.** Two tabs, one of them on a
  link, take generated turns at looking, changing and typing good and refused entries, and what's kept is
  compared with a model after each. Another tab's change in the middle of an edit has worked examples.
- **The trims, the press and when folds must be slit.** Worked examples are read back from the sheet.
- **That every view shows "Your fold",** with each fold chosen for every paper. That a choice outlasts
  a change of job, a reload and a link, until its button clears it, is tried on worked examples.
- **The table's order.** It sorts its own rows, and each column of figures is tried both ways, with the
  cheaper of a tie first.
- **That the table shows every column in full,** from a window 1280 px wide up. The widest figures are
  measured in both languages, in Chromium. A narrower window may scroll sideways.
- **That the claims mean what's written here.** A separate, slow model checks the pieces, sections,
  blank pages, sheets, packs and cost of the best buy and of each fold that can be chosen, on generated
  jobs and papers in every binding, with and without sheets on hand. It checks each piece's pages for
  books of up to 100 (model.tests).
- **Links.** They're written and read back for generated plans, and refused when they're cut short. One
  for each kind of binding, and one with sheets on hand, is kept in a test, so that bookmarks keep their
  meaning. Looking at one leaves the browser's own plan as it was.
- **That the copied link, the address and a reload give the plan on screen,** after generated runs of
  entries, changes of language, other links, Back and Forward.
- **That an order or a link is for the job in the fields.** Each field gets each kind of wrong entry,
  alone and in generated runs of typing, and then nothing may be copied or printed by the page's buttons.
- **That every compared paper prints whole, in order and at one scale.** A script prints all 21 to PDF, on
  A4 and Letter, and finds each card's corners there. It prints the books and the diagrams too
  (test/printing.mjs).
- Damaged links, two tabs, a phone's screen, printing and random use.

## The bindings

A sheet is cut into *pieces*, and each piece is folded. The binding says how they become *sections*.

- **As folded,** each piece is a section. That's the default, and what older links and kept plans mean.
- **Sewn** in 8s, 12s, 16s, 20s, 24s or 32s, pieces nest into sections of that many pages. The last
  section holds the pieces that are left over. **Stapled,** they all nest into one.
- A smaller piece wraps the outside of the last section. Blank pages end the bound book.
- With **Keep all sections equal,** all pieces have one fold, and a sewn book's last or only section is
  filled out with blank pages, even if that takes wholly blank pieces. They count in every figure.
- After the sheet, the grain, the press and the weight, a fold is refused if its pages don't divide a
  sewn section's, however short the book. The one smaller piece is exempt.
- A sewn section may be 3.0 mm thick and a stapled book 5.0 mm, measured as the spine is. Ways of making
  the book that are thicker don't count, and a fold that has no other is refused.
- The catalog names the papers that are too thick apart from those that don't fit. If no paper is left
  and any was too thick, it still names them, and suggests another binding.
- "Sections" always means the sections as bound. Where the pieces differ, the card and the open paper
  add them, as in "nested from 21 × 4".
- A sewn or stapled book's open paper and printed sheet give the binding, the creep and the pages on
  each piece. The creep is a leaf's thickness for every four pages of the largest section after its
  first four, and takes no extra paper. The pages follow the cost, and in print may take further pages.

## Sheets on hand

The open paper's **Sheets on hand** counts that paper's whole, uncut sheets on the press's own shelf.

- It takes a whole number from 0 to 10,000, and empty means 0. They're used first, and whole packs are
  bought for the rest. The cost, the cost per copy and the order count only those packs. "Sheets" and
  the waste count every sheet that's cut.
- The card, the table's row and the sums give them. The sheets left over and the longest run count them.
- If they cover the run, there's nothing to buy. The order can't be copied, but the sheet can be printed.
- The best buy goes by the packs to buy, so sheets on hand can change it. Ties go as always, so of two
  folds that both need no pack, the one with fewer pieces wins even if it cuts more of the sheets on hand.
- Any other entry is refused. The open paper names it, has the last good number's figures, and can't be
  ordered or printed by its buttons. Closing it puts that number back. As in the other fields, that's the
  number from before the edit began, and not the "1000" on the way to "10001".
- The numbers belong to the plan, so they go into its link, and outlast any change of job. Only typing
  changes them, and ordering or printing doesn't use them up. Older links have none.
- The browser keeps one count for each paper, for a visit with no link. Only an accepted entry in that
  paper's field changes it, in any tab or on any link, even 0, an emptied field or the number that was
  already there. That entry also makes its tab's book, folds and shortlist the ones changed last.
- A link shows just its own counts, and an open tab keeps its own. **A count that only came by a link isn't
  kept by the browser,** even if you change that plan. To keep it, type it in.

## What was decided where the brief is silent

- Pieces hold 4, 8, 12, 16, 24 or 32 pages, with one way to fold each, and heavier papers take fewer
  folds. If a book has several pieces, one may be smaller. Blank pages go at the end.
- Sheets are cut before they're printed. Each is cut into equal pieces in rows, and offcuts aren't
  used again. A smaller piece has sheets of its own, and a pack is needed if the diagrams shown
  need it, even where a cutter who mixed sizes on one sheet could save it.
- Spoilage is a percentage of the copies, rounded up, and applies to every piece.
- Packs come first, before the work of sewing. Among folds that cost the same, the best buy has the
  fewest pieces, then the fewest blank pages, then the fewest sheets, and then the smaller fold. Each
  fold's last piece is picked in the same order.
- A book of one piece keeps the fold that was chosen, even if a smaller one would hold it.
- Pressing a fold keeps it, even if it's the best buy's, and the choice goes into the link and the plan
  that the browser keeps. It gives way to the best buy while the job or its binding rules it out. While
  a paper has a choice, working or not, the open paper has **Follow the best buy**, which clears that
  choice alone.
- There's no least trim, and no room is added for a gripper. The open paper and its printed sheet give
  both trims and the press. If the page trim is 0 and any piece has more than 4 pages, they also say
  that the folds stay closed, and must be slit by hand.
- A job's entry that's refused or empty stays in its field, and the catalog uses that field's last good
  number. Until it's corrected, **Copy the order**, **Print** and **Copy link** can't be used, and the
  catalog and the open paper name it, on screen and in print. A reload or a change of language puts the
  last good number back in the field.
- In any field, an accepted entry is kept at once. If the same edit then ends up refused, the browser goes
  back to what it kept before the edit began, apart from what another tab has changed since. An edit ends
  with Enter, or on leaving the field, as by going to another tab or window.
- Where Back or Forward doesn't load another page, as after some changes of language, the plan on screen
  stays, and the address is made to match it.
- Waste is the share of the cut sheets that isn't in a finished book. Uncut sheets aren't waste.
- Cost, spine and weight leave out the cover. Spines are drawn to scale with each other, but not with
  the open book. Shades and show-through are impressions, and no substitute for a sample.
- A page is 50 to 500 mm each way, in whole millimeters. A run has up to 800 pages and 10,000 copies.

## The code

site/src/rules has no vars or views, and its catalog.stet lists the papers. site/src/views draws them,
site/src/app.stet holds the state, site/src/saving.stet puts it in the address and the browser's storage,
and site/catalogs has the Spanish.

The page uses Stet's look, data table, dialog, tabs, toasts, range slider and icons. It leaves out
MultiSelect, since five shades are easier to pick as swatches that are all in sight; zoomable, since a
diagram has no detail that needs it; and sortable and panes, since the comparison is ordered by its
figures and needs equal columns to keep one scale.

The poem is "Tarde en el hospital", by Carlos Pezoa Véliz (1879–1908).

# Paper for a Small Book

This page helps a small poetry press in Chile choose the paper for a print run. You describe a book,
and it shows each of 21 made-up papers as the book that it would make, with the sheets needed, the
waste, the spine and the cost in whole packs. It runs in the browser with no server, in English or
Spanish.

## Running it

The page is written in Stet, whose pages are experimental, and it has only been tried in Chromium. You
need Stet and Node 22.15 or later.

    stet run --watch    # serves the page at http://127.0.0.1:8080
    stet prove          # proves the rules
    stet test           # runs the tests, a few of them in Chromium
    stet test --scripts # also prints the built site to PDF, and checks its pages
    stet release        # writes the site to site/dist

The released site needs a web host, and works in any folder there. It doesn't run from a file on the disk.

## Choosing a paper

A merchant sells paper in *packs* of large *sheets*. Each sheet is cut into *pieces*, which are printed
and folded, and the binding makes those into the book's *sections*. A *spread* is two leaves that meet
at the spine. Paper folds best along its *grain*, so the grain has to follow the spine. The page tries
six *folds* on every paper, and the way of folding that it recommends is the *best buy*.

1. Enter the page size, the pages, the copies and the binding. The workshop's spoilage, trims and press
   are below them. Together these are the *job*.
2. Filter the papers by shade, opacity and spine. You can see those that are left as books, as cutting
   diagrams or in a table.
3. Tick **Compare** on a few papers to put them on your *shortlist*. The Compare view stands them side
   by side, with their figures above their pictures.
4. Open a paper to see the folds that were tried, why any was refused, and the sums from pages to packs.
   There you can enter the sheets that you already have, choose another fold, copy the order or print a
   sheet for the workshop.
5. Press **Copy link** to send your *plan*, which is the job, the chosen folds, the shortlist and the
   sheets on hand. You can also bookmark one link for each run.

### An example

1. Run `stet run` in this folder, and open http://127.0.0.1:8080/?lang=en in a private window, so that
   no earlier plan is loaded. The page starts with 300 copies of 82 pages, 135 × 205 mm.
2. Type 250 in **Copies**, set **Binding** to "Sewn in 16s", and press **Ivory**. Four papers are left.
   The cheapest is Ahuesado, which takes 716 sheets, or 3 packs for CLP 115,500.
3. Press **Ahuesado**, and type 200 in **Sheets on hand**. The best buy changes to pieces of 4 pages, which
   take 578 sheets and so save a pack.
4. Press **Copy the order**. The clipboard now holds this order, whose last line names its run:

```
Papelera Cerro Arriba, Valparaíso
Ahuesado, 80 g/m², 77 × 110 cm, long grain
2 packs of 250 sheets: CLP 77,000
For 250 copies of 82 pages, 135 × 205 mm
```

## What's proved

These hold for every job that can be entered and for any paper. The names in parentheses are files in
site/src/rules, and [the rules](#the-rules) below give the limits and the orders that they refer to.

- **Every offered layout fits its sheet.** Its pieces lie inside the sheet's margins and don't overlap,
  and every page has its own trim at the head, foot and fore edge (layout, cutting).
- **The grain runs along the spine** on every page of every layout. The spine's fold halves each spread,
  and no other crease comes nearer to a page than its trim (layout, cutting).
- **Every section holds a multiple of four pages.** The sections add up to the book's pages and its
  blank ones, and none is wholly blank. They have the sizes that the binding asks for, and none is too
  thick for it (pieces, sections, quote).
- **The pieces give every page once, in order,** if they're nested and gathered as listed. They're just
  the pieces that the quoted sheets are cut for, and any smaller one wraps the last section (nesting).
- **The sheets on hand and the packs cover the run and its spoilage, and no pack is unnecessary.** With
  the cutting diagrams that are shown, one pack fewer would fall short. If you chose the fold, another
  fold may take fewer. There's nothing to buy just when the sheets on hand are enough (quote).
- **No allowed way of making the book beats the best buy,** and a fold that you choose gets its best last
  piece. Mixing folds couldn't save the best buy a pack either, even if every sheet were filled with rows
  of spreads and the book had the fewest blank pages that it could (search).
- **A fold is refused just when it can't be made,** and the reason that's given is the first that's true
  (layout, search).
- **Every paper that can make the book is listed, and the reason for leaving out any other is true.** It's
  too thick just when it can be folded but no book that it makes can be bound. Any other that's left out
  has no fold that fits its sheet with the grain, unless no paper can be folded at all (layout, search,
  listing).
- **A paper has its chosen fold if that works, and otherwise the best buy.** A book that isn't the best
  buy is marked. That the catalog never marks a best buy is only tested (listing).
- **More sheets on hand never make a catalog paper cost more,** with or without a chosen fold, and never
  leave it out. Each paper is quoted with its own sheets on hand, and no other's (listing).
- **The figures are right.** The cost is the price of the packs to buy, and the cost per copy is right to
  the peso. The spine and the creep are right to the nearest tenth of a millimeter, the weight to the gram
  and the waste to the percent. No share of the paper is negative. The sheets left over and the longest
  run are exact (quote, measures).
- **The filters leave just the papers of the chosen shades, opacity and spine,** in the order that's
  named. A paper that's right at a limit stays in, and the cheaper of two that tie is first (listing).
- **Each change goes into the plan and leaves the rest of it alone,** whether it chooses a fold, clears
  one, ticks a paper or sets its sheets on hand (plan). Setting one of the job's seven numbers changes
  none of the other six, and each one's range is just what a job allows (site/src/numbers.stet).
- **A change replaces no kept count but the one that was entered.** The rest of the kept plan becomes
  that tab's. Taking back a refused entry gives just what was kept before it. If the kept plan has changed
  meanwhile, that touches only the entry's own count, and only if it's still as it was typed (keeping).

The proofs take the catalog, the presses' sizes, the sewn sections' sizes and each fold's heaviest paper
as given. Quoting, nesting, measuring, filtering and sorting are proved never to panic, and so is placing
the shapes on a sheet. The ranges of what's typed or linked are checked as the page runs.

## What's only tested

The proofs don't cover what's typed or drawn, or the text that's saved or put in a link.

- **The claims mean what's written here.** A separate, slow model checks the pieces, sections, blank
  pages, sheets, packs and cost of the best buy and of each fold that can be chosen. It does so for
  generated jobs and papers in every binding, with and without sheets on hand. It checks each piece's
  pages for books of up to 100 pages (site/src/rules/model.tests).
- **The diagrams show the proved shapes.** Tests read back every piece, spread, spine and crease, for both
  cuts of each paper and for each fold. In Chromium they measure a sheet of each grain, on screen and with
  the print styles.
- **The page shows the proved figures.** One job is typed in, and every card and row is compared with the
  model. One paper's sums, the copied order and the refusals are read back in both languages. Worked
  examples cover the filters, the comparison, the bindings, the papers that are left out, the sheets on
  hand, the workshop's sheet and the example above.
- **Every view marks a book that isn't the best buy.** Each fold is chosen for every paper. Worked
  examples show how long a choice lasts.
- **The table is in order and in full view.** Each column of figures is sorted both ways, and the widest
  figures are measured in both languages, in Chromium.
- **An order or a link is for the job in the fields.** Each field gets each kind of wrong entry, alone and
  in generated runs of typing.
- **The page keeps a change, or takes one back, just when it should.** Two tabs, one of them on a link,
  take generated turns at looking, changing and typing good and refused entries. What's kept is compared
  with a model after each turn. Another tab's change in the middle of an edit has worked examples.
- **Links keep their meaning.** They're written and read back for generated plans, and refused when
  they're cut short. The tests hold one for each kind of binding, and one with sheets on hand. The copied
  link, the address and a reload are compared with the screen after generated runs of entries, changes of
  language, other links, Back and Forward.
- **Papers print whole.** A script prints all 21 compared papers to PDF, on A4 and Letter, and finds each
  card's corners there. It prints the books and the diagrams too (test/printing.mjs).
- **The views don't panic, and they fit a phone.** They're tried up to the largest job, and with random use.

## The rules

SPEC.md is the owner's brief. These rules add what has been asked for or decided since.

### Entries

- A page is 50 to 500 mm each way. A run has 1 to 800 pages and 1 to 10,000 copies. Spoilage is 0 to 100%,
  and each trim is 0 to 30 mm. Sheets on hand takes 0 to 10,000, and there an empty field means 0. All of
  them are whole numbers, and any other entry is refused.
- An accepted entry takes effect at once, and the browser keeps it. An edit ends with Enter or
  on leaving the field, as by going to another tab or window.
- A refused entry stays in its field, and undoes its edit. The figures go back to the *last good number*,
  which is the one from before the edit began, and not the "1000" on the way to "10001". The browser goes
  back to what it kept before the edit, apart from what another tab has changed since.
- Until a refused entry is corrected, **Copy the order** and **Print** can't be used, and the open paper
  names it. If it's one of the job's, the catalog names it too, and **Copy link** can't be used. These
  warnings are printed as well.
- A reload or a change of language puts the last good number back in its field. For Sheets on hand,
  closing the paper does too.

### Cutting and folding

- Pieces hold 4, 8, 12, 16, 24 or 32 pages, with one way to fold each, and heavier papers take fewer
  folds. If a book has several pieces, one may be smaller. Blank pages go at the end of the bound book,
  and count in every figure.
- Sheets are cut before they're printed. Each is cut into equal pieces in rows, and offcuts aren't used
  again. A smaller piece has sheets of its own, so its book has two cuts, and each gives its pages and its
  sheets. A pack is needed if those diagrams need it, even where a cutter who mixed sizes on one sheet
  could save it.
- Spoilage is a percentage of the copies, rounded up, and applies to every piece.
- There's no least trim, and no room is added for a gripper. The open paper and its printed sheet give
  both trims and the press. If the page trim is 0 and any piece has more than 4 pages, they also say that
  the folds stay closed, and must be slit by hand.
- A fold is refused for the first of these that applies: its piece fits the sheet neither way, it fits
  only against the grain, it doesn't fit the press, the paper is too heavy, it doesn't add up to a sewn
  section, or every way of using it is too thick.

### Bindings

- **As folded,** each piece is a section. That's the default. **Sewn** in 8s, 12s, 16s, 20s, 24s or 32s,
  pieces nest into sections of that many pages, and the last section holds those that are left over.
  **Stapled,** they all nest into one. A smaller piece wraps the outside of the last section.
- A fold's pages have to divide a sewn section's, however short the book. The one smaller piece is exempt.
- With **Keep all sections equal,** all pieces have one fold, and a sewn book's last or only section is
  filled out with blank pages, even if that takes wholly blank pieces.
- A sewn section may be 3.0 mm thick and a stapled book 5.0 mm, measured as the spine is. Ways of making
  the book that are thicker don't count.
- The catalog names the papers that are too thick apart from those that don't fit. If no paper is left and
  any was too thick, it still names them, and suggests another binding.
- "Sections" always means the sections as bound. Where the pieces differ, the card and the open paper add
  them, as in "nested from 21 × 4".
- A sewn or stapled book's open paper and printed sheet give the binding, the creep and the pages on each
  piece. The creep is a leaf's thickness for every four pages of the largest section after its first four,
  and takes no extra paper. The pages follow the cost, and in print they may take further pages.

### The best buy, and choosing a fold

- The best buy has the fewest packs to buy, so sheets on hand can change it. Ties go to the fewest pieces,
  then the fewest blank pages, then the fewest sheets, and then to the smaller fold. So it may not cut the
  fewest sheets, even when they're your own. Each fold's last piece is picked in the same order.
- Pressing a fold puts it in the plan, even if it's the best buy's. It gives way to the best buy while the
  job rules it out. A book that isn't the best buy is marked "Your fold".
- While a paper has a choice, working or not, the open paper has **Follow the best buy**, which clears
  that choice alone.
- A book of one piece keeps the fold that was chosen, even if a smaller one would hold it.

### Sheets on hand, and the figures

- **Sheets on hand** counts a paper's whole, uncut sheets on the press's own shelf. They're used first,
  and whole packs are bought for the rest. The card, the table's row and the sums give them.
- Only typing changes a count. It outlasts any change of job, and ordering or printing doesn't use it up.
- The cost, the cost per copy and the order count only the packs to buy. If there are none, the order
  can't be copied, but the workshop's sheet can be printed.
- The sheets left over count those on hand. So does the longest run, which is the most copies that the
  same packs and folds would cover, up to 10,000.
- "Sheets" counts every sheet that's cut, and waste is the share of those that isn't in a finished book.
  Uncut sheets aren't waste.
- Cost, spine and weight leave out the cover. Spines are drawn to scale with each other, but not with the
  open book. Shades and show-through are impressions, and no substitute for a sample.

### Links, and what the browser keeps

- The address and the copied link hold the plan on screen. Where Back or Forward doesn't load another
  page, as after some changes of language, that plan stays, and the address is made to match it. The
  filters are neither linked nor kept.
- A link shows just its own plan, and an open tab keeps its own. A link or a kept plan that names no
  binding is as folded, and one that lists no sheets on hand has none.
- The browser keeps one plan, for a visit with no link. It has the job, folds and shortlist that were
  changed last in any tab or on any link, so bookmark yours before you change someone else's. Looking
  isn't a change, but an accepted entry is, even of the number that was already there.
- The kept plan has one count for each paper. Only an accepted entry in that paper's field changes it,
  even if that's 0 or an emptied field. **A count that only came by a link isn't kept,** even if you
  change that plan. To keep it, type it in.
- A damaged link gives a warning, and is otherwise like no link. With no kept plan, or a damaged one, the
  page opens with the book that the example starts with.

### The table and printing

- The table sorts by any column, and the cheaper of two papers that tie is first. It shows every column in
  full in a window from 1280 px wide up. A narrower window may scroll sideways.
- The browser's Print puts the compared papers one below another, each whole and at one scale, on further
  pages if need be.

## The code

- site/src/rules has the rules, with no vars or views, and its catalog.stet lists the papers. A claim
  there is a promise unless its comment calls it a step. The lemmas in site/src/rules/proofs are all steps.
- site/src/app.stet holds the state, site/src/views draws it, and site/catalogs has the Spanish.
- site/src/numbers.stet lists the numbers that can be typed, and entering.stet beside it follows an edit.
  saving.stet puts the plan in the address and the browser's storage.
- Each .tests file in site/src is named for its subject, and helpers.tests has what they share. The spec
  functions, the model and the tests' own tables and links repeat the code on purpose, so keep them apart
  from it.

The page uses Stet's look, data table, dialog, tabs, toasts, range slider and icons. It leaves out
MultiSelect, since five shades are easier to pick as swatches that are all in sight. It leaves out
zoomable, since a diagram has no detail that needs it. It leaves out sortable and panes, since the
comparison is ordered by its figures and needs equal columns to keep one scale.

The poem in the open books is "Tarde en el hospital", by Carlos Pezoa Véliz (1879–1908).

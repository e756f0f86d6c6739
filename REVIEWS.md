# Reviews

## 2027-01-08, at da7b3b7

One bug was found, and no wrong figure.

I ran the released site in Chromium, with real keys and clicks. For 300 random jobs in both languages,
with every binding and press, chosen folds and sheets on hand, all 4,689 rows of the table matched a model
that I wrote apart from the program. I also tried 19 odd entries in Sheets on hand, a Chilean browser, Undo,
Back, reloads, two tabs, old and damaged links, the copied order and link, the filters, a phone's screen,
the smallest and largest jobs, and printing to PDF, also in dark mode and with a refused entry.

### Bug: a refused entry on someone's link wipes out the plan that the browser keeps

1. Open the page, give Ahuesado 200 on hand, and close it.
2. Open the old link `?plan=135.205.82.300.10.5.10-full_sheet-mixed---sewn_16-v2`.
3. Open Ahuesado, and type `2.5` or `10001` in Sheets on hand, a key at a time. It's refused. Close the
   paper. The link's plan and its address are just as they were.
4. Open the page with no link.

**Right:** the book is as folded, and Ahuesado has 200 on hand, for 2 packs and CLP 77,000. The ticket's
cases 5 and 6 say that those entries are refused, and that the 200 outlast a look at that link. README.md
says that the page opens with the plan that was changed last, and a refused entry changes nothing.

**Seen:** the page opens with the link's plan. Ahuesado has none on hand, and takes 3 packs for
CLP 115,500. The kept plan is gone, with no warning, unless its link was saved. Typing `1.000` in Copies at
step 3 does the same. Typing `many` or `-1`, or pasting `2.5`, leaves the kept plan alone.

### For the owner to decide

README.md gives the first three as decisions, but each could cost you something.

- **Should one tick be able to erase the count of the whole shelf?** Open the page in two tabs. Give
  Ahuesado 200 on hand in one, and close that tab. Tick Compare on Pluma in the other. The plan that the
  browser keeps now has none on hand of any paper, and nothing says so. Any change on an old link does it too.
- **Should the best buy spare the shelf?** With 693 on hand, Ahuesado cuts 693 sheets for CLP 0. With 1,155
  it cuts 990, since fewer pieces win the tie. Those 297 sheets are worth more than a pack. Bond Puerto
  cuts 858 with 989 on hand, and all 990 with 990.
- **Is "the last good number" the last one that the page showed?** Type 200 for Ahuesado, and it shows
  CLP 77,000. Slip and add an `x` before leaving the field, and close the paper. It has none on hand.
- **Should the page open from a file?** README.md says that the released site "works in any folder", but
  that folder has to be on a web host. Opened from the disk, it says "This page doesn't run from a file."

## 2027-01-08, a second review, at ccb2806

Two more bugs were found, and no wrong figure. The code hasn't changed, so the bug above is still open.

I ran the released site in Chromium, and looked where the first review didn't. For 202 random jobs, the open
paper matched a model that I wrote from README.md: its six folds and refusals, sums, creep, pages on each
piece and copied order. In a long run of random edits, the page matched a fresh load of its own link all 287
times. I also tried hosting in subfolders and with `.html` dropped, the remembered language, Back and
Forward, blocked storage, mangled links, separators in the job's fields in both languages, very fast typing,
double clicks and taps, the spine's slider by mouse and keys, and printing the Table and Compare views.

### Bug: after a change of language and Back, Copy link sends another plan than the one on screen

1. In a new browser, open the page and press **Español**. The browser remembers that.
2. Open `index.html?plan=135.205.82.300.10.5.10-full_sheet-mixed---v1`, as a partner who has pressed
   **English** would send it. It opens in Spanish. Press **English**.
3. Type 500 in Copies. Give Ahuesado 200 on hand, and close it.
4. Press the browser's Back. The page still shows 500 copies, and Ahuesado has 200 on hand, for CLP 154,000.
5. Press **Copy link**, and open that link in another tab.

**Right:** the link gives the plan that's on screen, whichever one Back leaves there. README.md says that it
sends the book and the sheets on hand, and that a link is for the job in the fields. The ticket says that the
numbers go into the link.

**Seen:** the page says "Copied.", with no warning, but the link is step 2's. It gives 300 copies, and Ahuesado
has none on hand, for CLP 115,500. A partner who ordered from it would buy for the wrong run. The address is
as stale, so a reload at step 5 also goes back to 300 copies and none on hand. The kept plan still has the 500.

It's the same under `stet run`, and the other way round: with English remembered, open a link to
`index.es-CL.html`, and press **Español**. That change of language also leaves a refused `1.000` in Copies,
with its warning, though README.md says that it puts the last good number back. I didn't see the stale link
when step 2's address had no file name.

### Bug: a printed comparison leaves papers out

1. Tick Compare on Roneo, Ahuesado, Bond Puerto and Pluma, and open the Compare view.
2. Print it with the browser's own Print, on upright A4.

**Right:** all four papers are printed, on further pages if need be. README.md counts on the catalog being
printed, and the Table view prints all 21 of its rows.

**Seen:** there's one page, headed "Compare (4)", with three papers and a picture of a scroll bar. Pluma is
missing. With Alerce ticked too, Alerce is missing and Pluma's right edge is cut off. Six papers on Letter
lose two.

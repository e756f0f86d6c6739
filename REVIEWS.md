# Reviews

## 2027-01-08, at da7b3b7

One bug was found, and no wrong figure.

I ran the released site in Chromium, with real keys and clicks. For 300 random jobs in both languages,
with every binding and press, chosen folds and sheets on hand, all 4,689 rows of the table matched a model
that I wrote apart from the program. I also tried 19 odd entries in Sheets on hand, a Chilean browser, Undo,
Back, reloads, two tabs, old and damaged links, the copied order and link, the filters, a phone's screen,
the smallest and largest jobs, and printing to PDF, also in dark mode and with a refused entry.

### Bug: a refused entry on someone's link wipes out the plan that the browser keeps

1. Open the page, give Ahuesado 200 on hand, and close it.
2. Open the old link `?plan=135.205.82.300.10.5.10-full_sheet-mixed---sewn_16-v2`.
3. Open Ahuesado, and type `2.5` or `10001` in Sheets on hand, a key at a time. It's refused. Close the
   paper. The link's plan and its address are just as they were.
4. Open the page with no link.

**Right:** the book is as folded, and Ahuesado has 200 on hand, for 2 packs and CLP 77,000. The ticket's
cases 5 and 6 say that those entries are refused, and that the 200 outlast a look at that link. README.md
says that the page opens with the plan that was changed last, and a refused entry changes nothing.

**Seen:** the page opens with the link's plan. Ahuesado has none on hand, and takes 3 packs for
CLP 115,500. The kept plan is gone, with no warning, unless its link was saved. Typing `1.000` in Copies at
step 3 does the same. Typing `many` or `-1`, or pasting `2.5`, leaves the kept plan alone.

### For the owner to decide

README.md gives the first three as decisions, but each could cost you something.

- **Should one tick be able to erase the count of the whole shelf?** Open the page in two tabs. Give
  Ahuesado 200 on hand in one, and close that tab. Tick Compare on Pluma in the other. The plan that the
  browser keeps now has none on hand of any paper, and nothing says so. Any change on an old link does it too.
- **Should the best buy spare the shelf?** With 693 on hand, Ahuesado cuts 693 sheets for CLP 0. With 1,155
  it cuts 990, since fewer pieces win the tie. Those 297 sheets are worth more than a pack. Bond Puerto
  cuts 858 with 989 on hand, and all 990 with 990.
- **Is "the last good number" the last one that the page showed?** Type 200 for Ahuesado, and it shows
  CLP 77,000. Slip and add an `x` before leaving the field, and close the paper. It has none on hand.
- **Should the page open from a file?** README.md says that the released site "works in any folder", but
  that folder has to be on a web host. Opened from the disk, it says "This page doesn't run from a file."

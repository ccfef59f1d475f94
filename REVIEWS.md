# Reviews

## 2027-01-08, of 6a191f9

One small bug, in the chart. No wrong total was found, and no work was lost without a warning.

**Tried, in Chromium:** Some 25 odd files, with blank and CR-only lines, line breaks in cells, broken quotes, two tables in one, and the page's own download. Odd figures, and odd names under grouping, filters and search. Pastes across headings and folds, and edits that are interrupted. Moves at 999,999, a double click on Record, and undo and redo across a reload. Two tabs with full storage, a phone, and about 800 random steps. With 2,000 precincts, a paste or Delete of all 12,000 figures took seconds, and so did a journal of 2,000 lines.

### Bug

**The chart cuts off the number on a spike near its right end, so 150 reads as 1.**

- Input: In Larkin, correct 388's unused from 302 to 452. Make the window 390 by 844.
- Right: The spike is labeled 150, and the page fits the window. A spike that's off the scale has only that number to show its size.
- Seen: The label reads "1", with the rest past the window's edge, and the page scrolls sideways. At 1,280 wide it still scrolls, and the 0 is cut. In a county of 60 whose last precinct is 1,500 over, a phone shows "1,5". The table and the verdict are right.

### For the owner to decide

Each was seen. They follow README.md, or it's silent, but they could hurt a clerk.

1. **Should an old mistake that's sent again undo a correction that a file has since agreed with?** In Pike (site/src/pike.tests), accept both hints, download the returns, and update from that download. Then update from the first pike.csv. All three corrections are listed as "Taken", with no conflict, and the verdict would go from none unexplained to 33. The settled rules ask for this, but the Guide says that "a mistake that's sent again doesn't undo your correction".
2. **Should a tab be able to save again after another has?** With storage full, correct 108 in one tab. Make room, and correct 102 in a second. The first tab then saves nothing more, though there's room: not three further corrections, nor a new canvass. It never shows 102's correction either. Its warning stays, but doesn't say that only a reload helps, which loses all of that tab's unsaved work.
3. **Should an update say which columns it ignored?** In Larkin, `Precinct,Scanned,Check ins` and `108,538,600` give "Nothing new in this file". The amended check-ins are dropped, for want of a hyphen.
4. **May a refusal show votes that aren't under an ignored heading?** Update from `Precinct,Scanned`, `108,583`, an empty line, `Precinct,Smith,Jones` and `108,300,283`. The refusal shows the candidates' names and votes, though the brief says that they never appear. Two stray quotes also get an ignored column shown: under `Precinct,Scanned,Votes`, the lines `108,"583,377` and `109,590",281` show the 377.
5. **Should more of a refused row be shown?** The ticket asks for all its cells, but README.md keeps ignored columns out. So an update's rows lack Polling place, and one trailing comma in the headings, as in `Precinct,Scanned,` and `108,583`, hides a short row altogether.
6. **Should the journal's download have an update that changed no figure?** If its only news is a conflict and she chooses "Keep mine", the download has no trace of it, her choice or her reason. That download is the only copy of the journal that's offered before a new canvass erases it.
7. **Should a blank hide an over that's certain?** With 1,000 issued, 600 scanned, 5 provisional, 900 unused, 605 check-ins and spoiled blank, at least 505 are over. The verdict says "Nothing is over or short yet".
8. **Should downloads keep "007" from becoming 7 in a spreadsheet?** It's written bare. `stet doc csv.ColumnFormat` says that a spreadsheet changes such a name, and one like 3-4. No spreadsheet was tried.

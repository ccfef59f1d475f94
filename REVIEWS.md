# Reviews

The three bugs below have been mended, and so have the first review's questions 3 and 4. The owner settled the other questions as the page behaves, and README.md has them under "Known limits".

## 2027-01-08, of 6a191f9

One small bug, in the chart. No wrong total was found, and no work was lost without a warning.

**Tried, in Chromium:** Some 25 odd files, with blank and CR-only lines, line breaks in cells, broken quotes, two tables in one, and the page's own download. Odd figures, and odd names under grouping, filters and search. Pastes across headings and folds, and edits that are interrupted. Moves at 999,999, a double click on Record, and undo and redo across a reload. Two tabs with full storage, a phone, and about 800 random steps. With 2,000 precincts, a paste or Delete of all 12,000 figures took seconds, and so did a journal of 2,000 lines.

### Bug

**The chart cuts off the number on a spike near its right end, so 150 reads as 1.**

- Input: In Larkin, correct 388's unused from 302 to 452. Make the window 390 by 844.
- Right: The spike is labeled 150, and the page fits the window. A spike that's off the scale has only that number to show its size.
- Seen: The label reads "1", with the rest past the window's edge, and the page scrolls sideways. At 1,280 wide it still scrolls, and the 0 is cut. In a county of 60 whose last precinct is 1,500 over, a phone shows "1,5". The table and the verdict are right.

### For the owner to decide

Each was seen. They follow README.md, or it's silent, but they could hurt a clerk.

1. **Should an old mistake that's sent again undo a correction that a file has since agreed with?** In Pike (site/src/pike.tests), accept both hints, download the returns, and update from that download. Then update from the first pike.csv. All three corrections are listed as "Taken", with no conflict, and the verdict would go from none unexplained to 33. The settled rules ask for this, but the Guide says that "a mistake that's sent again doesn't undo your correction".
2. **Should a tab be able to save again after another has?** With storage full, correct 108 in one tab. Make room, and correct 102 in a second. The first tab then saves nothing more, though there's room: not three further corrections, nor a new canvass. It never shows 102's correction either. Its warning stays, but doesn't say that only a reload helps, which loses all of that tab's unsaved work.
3. **Should an update say which columns it ignored?** In Larkin, `Precinct,Scanned,Check ins` and `108,538,600` give "Nothing new in this file". The amended check-ins are dropped, for want of a hyphen.
4. **May a refusal show votes that aren't under an ignored heading?** Update from `Precinct,Scanned`, `108,583`, an empty line, `Precinct,Smith,Jones` and `108,300,283`. The refusal shows the candidates' names and votes, though the brief says that they never appear. Two stray quotes also get an ignored column shown: under `Precinct,Scanned,Votes`, the lines `108,"583,377` and `109,590",281` show the 377.
5. **Should more of a refused row be shown?** The ticket asks for all its cells, but README.md keeps ignored columns out. So an update's rows lack Polling place, and one trailing comma in the headings, as in `Precinct,Scanned,` and `108,583`, hides a short row altogether.
6. **Should the journal's download have an update that changed no figure?** If its only news is a conflict and she chooses "Keep mine", the download has no trace of it, her choice or her reason. That download is the only copy of the journal that's offered before a new canvass erases it.
7. **Should a blank hide an over that's certain?** With 1,000 issued, 600 scanned, 5 provisional, 900 unused, 605 check-ins and spoiled blank, at least 505 are over. The verdict says "Nothing is over or short yet".
8. **Should downloads keep "007" from becoming 7 in a spreadsheet?** It's written bare. `stet doc csv.ColumnFormat` says that a spreadsheet changes such a name, and one like 3-4. No spreadsheet was tried.

## 2027-01-08, a second look, of 3f9a26b

Two more bugs: a click that lands on the wrong precinct, and printing that takes minutes. No wrong total was found, and no proved rule failed. The chart's bug above is still open.

**Tried, in Chromium:** Clicks at the edges of a scrolled table, with the button held as long as a hand holds it. Touch, ten window sizes, fast typing, Ctrl+Z behind a dialog, copying and printing. Odd counts and names in Reassign. German, Turkish and Arabic browsers. An update with 120 conflicts, settled by mouse and by keyboard, and at a phone's width. The far end of 500 hints. Another tab's correction or Start over during an update, the Back button, and a browser that's killed just after a save. Files in UTF-16 and Latin-1, with semicolons, cut short, or mended and chosen again. Files with 1,500 columns of votes, 200,000 rows or a million empty ones each took under 4 s.

### Bugs

**1. A click on the top row of a scrolled table picks another precinct, so a correction goes to that one.**

- Input: Open Larkin at 1,280 by 800, and scroll the table down by 100 pixels, which is one notch of a wheel. 103 is now the top row, and its figures can be read in full. Click the middle of its scanned, 666, holding the button for about 0.1 s without moving the mouse. Type 680 and press Enter.
- Right: Just that cell is selected, the sidebar shows 103, and the form offers 103's scanned from 666 to 680, which balances it. README.md says to click a precinct for its sums, and to type over a figure to correct it.
- Seen: The table jumps, 101 to 103 are selected, and the sidebar shows 101. The form offers **101's** scanned from 685 to 680. Recording it takes the verdict from 814 to 819, where it should be 800. Delete or a paste, in place of typing, offers to change all three precincts. The form does name them, so she can catch it by reading.
- A double click there opens no editor. With Group by set to Nothing and the same scroll, a double click on 104's scanned opens 101's.
- Of 36 presses within 11 pixels of the column headings, at six scroll positions, 33 picked a precinct one to five above. Presses 20 pixels down or more were right, and so were those at the bottom edge.

**2. Printing a large county takes minutes.**

- Input: Begin a canvass of 2,000 precincts, four to a hall, with every tenth 1 over, as `numbered_csv(2000)` in site/src/pike.tests makes. Print the page to PDF.
- Right: Seconds. A plain table of as many rows and columns took 9 s in the same browser. README.md allows 2,000 precincts, and gives no such limit.
- Seen: 6 minutes, for 72 pages and 79 MB. 1,000 precincts took 2.5 minutes, and Larkin's 11 pages took 39 s. This was headless Chromium's print to PDF. No print dialog or printer was tried.

### For the owner to decide

Each was seen, and none breaks a rule in README.md.

1. **Should a new canvass say that the journal has grown since it was downloaded?** Open its dialog, and click "Download the journal first". Record a correction in a second tab. The dialog doesn't change, and going on erases a correction that's in no download.
2. **Should halls whose names look the same be one hall?** Put a precinct that's 7 over in `Town Hall`, and one that's 7 short in the same name with two spaces. There are two headings that read alike, and no hint. So it is with a no-break space, and with `St. Mary's Hall` and `St. Mary’s Hall`.
3. **Should a copy keep the "≥"?** With 1,000 issued, 612 scanned, 5 provisional, 390 unused, 610 check-ins and spoiled blank, Unexplained shows "≥7" and is copied as "7". In a spreadsheet, it then passes for exact.
4. **Should a paste take a figure with both a comma and a space around it?** ` 950 ` and `1,150` are taken, but ` 1,150 ` is refused as not "in the right format", though a file's cells are trimmed.
5. **Should the journal print?** With its tab open, the table prints, and the journal is cut off after its first dateline. So the paper has the corrections without their reasons.
6. **Should the table stay in reach at 400% zoom?** In a window of 320 by 256, which is 1,280 by 1,024 at that zoom, the table has no height at all. At 667 by 320, with touch, it has 70 pixels, headings included.

# The Canvass

This page helps a deputy clerk account for every ballot that was sent to her county's precincts. It never lets one precinct's extra ballots cancel another's missing ones, and it shows no candidate's votes.

She can load her own returns. Until she does, it shows the 288 precincts of Larkin County, which is made up. Larkin's overs and shorts net out to 2, but 814 ballots are unexplained.

Each precinct has six figures, which have to pass two checks:

- **The paper check** is that scanned + spoiled + provisional + unused = issued.
- **The voter check** is that scanned + provisional = check-ins.

A precinct with too many ballots is *over*, and one with too few is *short*. The *verdict* at the top of the page says how many ballots are unexplained in the whole county.

## Running it

It's a web page with no server, written in Stet. Stet's pages are experimental, and this one has been tried only in Chromium.

    stet run --watch    # serves http://127.0.0.1:8080, and needs Node 22.15 or later
    stet test           # the page's tests need Chromium
    stet test --scripts # also times printing
    stet prove

## A first canvass

1. Save these lines as elm.csv.

   ```csv
   Precinct,Polling place,Ballot style,Scanner,Issued,Scanned,Spoiled,Provisional,Unused,Check-ins
   1,Grange,A,1,1000,621,5,3,380,615
   2,Grange,A,2,800,488,4,0,308,488
   3,Library,B,3,600,345,2,3,241,357
   ```

2. In the ⋯ menu, choose "New canvass from a file…". Choose elm.csv, name the county "Elm County", and click "Erase the journal and begin".
3. The verdict is **18 ballots unexplained**, since precinct 1 is 9 over and precinct 3 is 9 short.
4. Suppose that precinct 1's scanner tape reads 612. Double-click its 621, type 612 and press Enter. Click the reason "Checked the scanner tape", and then "Record".
5. The verdict is now **9 ballots unexplained**. The 621 stays in its cell, struck out, and the *journal* in the sidebar has the change and its reason.
6. The sidebar's Hints tab guesses that precinct 3's digits were swapped. Click "Review…" and then "Record", and the verdict is **Every ballot accounted for**.

The ⋯ menu also takes in late and amended returns with "Update from a file…", downloads the returns and the journal as CSV, starts over, and goes back to the sample county.

Larkin has more to try. Sort, search, filter, and group it by polling place, ballot style or scanner. Click a precinct for its sums, its poll workers' log (†) and "Reassign ballots…". A few of its hints are wrong on purpose, and the log says so. Two sets of small errors make sense only by scanner or by ballot style.

## What's proved, and what's only tested

The proofs cover the two checks, the totals, corrections, reassignments, the journal, updates, what a hint does, and what's shown of a refused row. Each rule below says how it's kept:

- A rule marked *(proved)* holds for every input, whenever the page's calculation finishes.
- A rule marked *(compiler)* is about which code may reach what, and the compiler checks it.
- **A rule with no mark is only tested.**

Even for a proved rule, three things are only tested:

- The page draws and downloads what was calculated, and its forms pass on what the clerk entered.
- The calculations get the right figures, which are today's and those that she saw when she opened a form.
- A file is read correctly. That means splitting it into numbered rows and cells, telling which column is which, and telling which precincts share a polling place, or *hall*.

## The rules

### Figures and totals

- A figure is a whole number from 0 to 999,999, or it's blank.
- A precinct's unexplained ballots are the larger of its gaps in the two checks, so +7 and +7 is 7. Gaps on opposite sides add up, so +7 and −7 is 14. No ballot is counted twice. *(proved)*
- Any total of overs, shorts or unexplained ballots is the sum of its precincts', so opposite errors never cancel. *(proved)*
- A blank is never zero. A check that needs one has no answer, and a blank never adds to what's unexplained. *(proved)*
- A column's total is the sum of the figures that are filled in. With a blank, that's only a floor, which is never too high. *(proved)*
- The county is reconciled just when every precinct balances, with no blanks. *(proved)*
- A precinct with a blank is incomplete. It, its group and the verdict all say so, in each layout and in the bars' spoken labels.

### The table

- Filters never alter the verdict. The headline, the chart and the county's totals never read the search, the filters, the sort or the grouping, even through other code. The one exception is the button around each of the chart's spikes, which follows and moves the table's cursor. *(compiler)*
- That button doesn't hide its spike, and no filter reaches the verdict by changing something else that it reads.
- A precinct's group is its own hall, style or scanner. A group's totals include the precincts that a filter hides, and its heading says how many those are.
- In each grouping, every precinct is in just one group, and the groups' unexplained ballots add up to the county's. *(proved, given one heading for each group's name)*
- Sorting first by Unexplained orders the groups too, by their totals and in the same direction. A total with a blank in it counts as just more than the same total without, so "?" lies between 0 and 1. No sort loses a group. *(proved, given the groups' totals)*
- Ties go by name in both directions, and so do the groups under any other sort. That's from A to Z whatever their case or accents, with "Scanner 9" before "Scanner 10".
- The chart and sorting by Precinct follow the order of the county's file.
- A click or a double click takes just the cell that was under the pointer when she pressed, however long she holds still, and even if the rows move. Dragging selects a block.
- A blank figure, or a cell that shows "?", is copied as "blank".

### The chart

- A spike that's off the scale has its number above the plot for an over, and below it for a short, where nothing else is drawn across it.
- Each number is its own precinct's, lies over its spike and within the plot, and is apart from the others on its side. The largest on each side is drawn, unless it's wider than the plot. *(proved, given the plot's width and a width for each character)*
- The numbers are placed from the largest down, with ties in the county's order, and one is left off if it would touch one that's already placed. So a narrower window has fewer. Every spike stays, and its tooltip has its number.

### Corrections and reassignments

- She corrects a figure by double-clicking it, typing over it or pasting. Delete makes it blank, and so does an empty cell or the word "blank" in any letter case.
- No change in the journal has an empty reason, and a typed reason is refused unless it has a character that can be seen. *(proved, given which characters are invisible)*
- The form asks for the reason, takes any that can be seen, and records only when it's submitted.
- A correction sets the figures that it names, and no others. It's refused if any figure in one of its precincts has changed since she saw it, and is otherwise accepted if it changes each figure that it names. *(proved)*
- A move of at least one ballot between two precincts is accepted just when both figures are filled in and would stay from 0 to 999,999, and neither precinct has changed since she saw it. The ballots leave and arrive, no figure becomes blank, no other figure changes, and every column's total stays the same. *(proved)*
- Recording, updating, undoing and redoing leave the figures first reported alone, blanks included. *(proved)*
- The table strikes out a figure's first report whenever today's differs, even if an update made the change.
- Only the two forms that ask for a reason record a change or an update, so hints change nothing until they're accepted. *(compiler)*

### Hints

- Every hint can be accepted, and leaves each precinct that it changes with fewer unexplained ballots. A hinted correction balances its precinct, and a hinted move stays in one hall. *(proved)*
- Every mirrored pair in a hall gets its hint. That's two precincts with no blanks, one over and the other short by the same amount, in both checks or in one while the other is even. The hint moves scanned ballots if it's both checks, and otherwise unused ballots or check-ins. The exception is a move that would take a figure below 0 or above 999,999, as when the paper is 7 over but no ballots are unused. *(proved)*
- A mix-up is also found beside a blank or a second mistake, if the two are still over and short by the same amount. Of the moves that would help both, the one that explains the most is hinted. Neighbors who are over in one check and short in the other get none.
- A move of scanned ballots is "Wrong scanner?", or "Wrong precinct?" if the two share a scanner.
- Hints also look for two neighboring digits that were swapped, and for up to three miscounted packs of 50, but not in a precinct with a blank. A pack is blamed on the unused ballots, and on those issued only if too few are unused.
- Setting a hint aside leaves the figures alone.

### The journal, Undo and Redo

- The journal shows every figure that ever stood. Recording, undoing and redoing never remove, alter or renumber a line. Each adds just one if it does something, and otherwise none. *(proved)*
- Undo takes back the whole of the latest change, even a reassignment or an update, and no more. Redo makes the whole of the one undone last, and a new change ends the chance to redo. Each tells the page which change it acted on. Today's figures are those of just the changes that stand. *(proved)*
- Only the Undo and Redo buttons and the keyboard's shortcuts undo or redo. *(compiler)*
- An Undo or a Redo asks for no reason. Its line is numbered and timed, and reads like "Undid No. 1".
- A change is marked "Undone" while it doesn't stand, in the journal and under its precinct. The Journal tab counts the changes that stand.
- Only Start over, a new canvass and going back to the sample county erase a journal. Start over keeps her county.
- Only the masthead starts over, and only the dialogs that warn of it replace the county. *(compiler)*
- Starting over waits for a yes in a dialog. *(proved)*

### Files of returns

- A file is read whole or refused whole, and a refused file changes nothing.
- It's CSV in UTF-8, separated by commas, as a spreadsheet saves it. Cells are trimmed, and rows of empty cells are skipped. The first row that's left has the headings, and every other has as many cells.
- The headings are those in the example above, in any order or letter case, and an optional Log has the poll workers' note. No heading that's read may be repeated, and a misspelled one isn't guessed at.
- Other columns are ignored, since they may hold votes. Nothing from them, not even a heading, is ever shown, saved or downloaded.
- A file has 1 to 2,000 precincts, each listed once. A precinct's name has up to 20 characters, and is kept as written, so "007" isn't "7".
- A precinct, place, style or scanner can't be empty. Names that differ only in letter case are the same, spelled as first written.
- A figure is read as if it were typed, so an empty one is blank.
- Characters are counted as they're seen, in a name or a cell, so an accented letter is one.

### Refused files

- A refusal lists the first ten problems, by spreadsheet row and heading where they have them, and says how many more there are. A row with too many or too few cells is one problem, and nothing is read past a broken quote.
- The row that a listed problem names is shown once, after the last of its listed problems. Unless it's withheld, each cell that isn't ignored is there, in the file's order and with its heading, and just those with a listed problem are marked. *(proved, given the listed problems)*
- Rows are shown for a new canvass and for an update, until she chooses another file. None is shown for a repeated heading, a broken quote, or a problem that names no row.
- A cell is shown trimmed and otherwise as written. An empty one reads "(empty)", and one of more than 40 characters shows its first 40 and "…". Headings are spelled as in the problems, and a mark is more than a color. Under a repeated heading, both cells are shown, and only the first can be marked.
- A row that might hold votes is withheld, and keeps none of its text. That's just when it has too many or too few cells, is at or below a second row of headings, or has a line break in a cell that would be shown, even at the very start or end. What's shown of a row is the same whatever its ignored cells hold. *(proved, given which rows are second headings)*
- A second row of headings is any later row, of any length, that has the word "Precinct" alone, in any letter case, under Precinct.
- A withheld row's problems are listed all the same, and a sentence in its place says why it's withheld.

### A new canvass

- A new canvass replaces the county. Its dialog shows the number of precincts and the verdict, warns that the journal will be erased, offers its download, and waits for a yes. So does going back to the sample county.
- The file's figures become those first reported. Her county's name replaces Larkin's, and nothing calls it made up.
- Filters and hints set aside are cleared, but the sort and the grouping stay.
- Nothing that was meant for the last canvass touches the new one, even from another tab. An open form gives way to a notice, and a late Undo or Start over does nothing.

### Updates

An update takes in late and amended returns. A figure's *last received* value is from the latest standing update that had news of it, or else the one first reported. A figure is *her own* only while it differs from that.

- The file needs only Precinct and one figure's column, and all but Precinct and the figures are ignored. It may list just some precincts, but none that isn't in the county.
- Unless the file is refused, the dialog names the figures that it has no column for, in the table's order, news or no news: "This file has no column headed Unused or Check-ins."
- A cell is *news* just when it isn't blank and differs from the last received. A figure changes only to a count that the file has news of, so an update never blanks one. A mistake that's merely sent again doesn't undo its correction, unless an update in between sent a different count. *(proved)*
- If today's figure is the last received, or already the file's, the file's is taken. Otherwise it's a *conflict*, and she chooses "Keep mine" or "Take the file's". So her own figure changes only if she chose to take the file's while hers had the value that it has now. *(proved)*
- An update is recorded, as one line, just when the file has news, none of it has changed since she saw it, and she has made a choice for each conflict and nothing else. Whatever she chose, the file's figures become the last received, so the same file then has nothing new. *(proved)*
- Its line is there even if no figure changes. It has one reason, names the file, and lists the news and her choices.
- The dialog shows all the news, and labels each piece's values "Last received", "Mine" and "The file's", on a phone too. The verdict shows once every conflict has its choice.
- The news follows other tabs' changes. A choice lapses if one of its conflict's three values changes.
- Show's "Corrected" lists the precincts with a figure of her own.

### Saving

- Work is saved in the browser, outlasts a reload, and is shared between tabs, each of which may edit.
- If a save fails, the page says so until one works. It asks before it's left with anything unsaved or half entered.
- A save is checked whenever it's read. Each of its journal's lines has to follow from those before it, each change needs a reason, and its first figures have to be Larkin's, or else a row for each of her own precincts. If not, all of it is refused, and the page says so.
- Recording, updating, undoing and redoing never make a save fail that check, and work that passes it reads back as it was written. *(proved)*
- A save from before the journal kept its undos gets an Undo line for each of its undone changes. Those come last, and their time is "unknown".
- A save that can't be read is kept, and its warning stays through changes, reloads and Start over, until she discards it. She can download its exact text. Neither that nor discarding it touches her new work. Only one is kept, so if another save becomes unreadable, the later one takes its place.
- Discarding an unread save waits for a yes in a dialog. *(proved)*
- Storage is written only to record, update, undo, redo, start over, replace the county, set hints aside or bring them back, and discard or replace an unread save. *(compiler)*

### Downloads

- For each of the journal's lines, its download is given just the figures that the line changed, with what they were and what they became. *(proved)*
- Each of those is a row, even for an Undo or a Redo, and an update's rows say "Update". Applying all the rows in order to the figures first reported gives today's.
- Downloads are named for the county, as in elm-journal.csv. A name that a spreadsheet would run as a formula gets a ' in them, which stays if that file is loaded.

### Printing

- Paper has the verdict, the chart and each of the table's rows, as they're filtered, sorted, grouped and folded. Its bars have no rules or breaks, and its Paper and Voters columns have no color.
- The top of the sidebar follows a table of under 20 rows, and is otherwise left off.
- Printing takes no more than about three times as long as a plain table.

## Known limits

- The voter check takes provisional voters to sign the poll book, which not every county has them do.
- A check that needs a blank has no answer, even where the other figures alone are certainly over.
- The page can't know what's a vote. A refusal still shows votes that are under a heading that's read, in a row that isn't withheld: in a second table whose headings don't have "Precinct" under Precinct, in a row that has lost one cell and gained another, or in a cell that stray quotes have stretched along one line.
- A refused row of an update shows only Precinct and the figures, so it lacks its polling place.
- Once an update agrees with a correction, even one from the page's own download, the next can change it with no conflict. So an old mistake that's sent again after that undoes the correction.
- Halls whose names differ only by a doubled space, a no-break space or a curly apostrophe are separate halls, so their mirrored precincts get no hint.
- The journal is kept in the browser, and isn't tamper-proof.
- Browsers have no lock on storage, so of two changes that two tabs save within a few milliseconds, one may be lost without a word.
- A tab whose save failed saves nothing more once another tab has saved, and doesn't show that tab's changes. Only a reload helps, which loses its unsaved work.
- The browser has room for 2,000 precincts and news of about 60,000 figures, after which the page says that it can't save.
- A save of the sample county is tied to its first figures, so after a change to those, the page says that older saves couldn't be read.
- The journal's download has no trace of an update that changed no figure, nor of her choices or reason for it.
- A new canvass doesn't say if another tab has added to the journal since it was downloaded, so it can erase a change that's in no download.
- A download writes a name such as "007" or "3-4" bare, so a spreadsheet may change it.
- A copy drops the "≥", so "≥7" is copied as "7".
- A paste refuses a figure that has both a comma and a space around it, such as " 1,150 ".
- The journal doesn't print, so paper has the corrections without their reasons.
- In a very short window, as at 400% zoom, the table has little or no height.

## Speed

With 2,000 precincts, a correction, a sort or an Undo takes about 0.2 s, and under half a second with 10,000 hints. But 1,000 overs and 1,000 equal shorts in one hall make a million hints, and a change then takes 16 s.

Printing to PDF in headless Chromium takes these times, each the mean of four runs of test/print.mjs. No print dialog or printer was tried.

| County | The page | A plain table of as many rows and columns |
|-|-|-|
| Larkin | 1.3 s | 0.6 s |
| 400 precincts, all off the scale, with 4,000 hints | 1.9 s | 0.7 s |
| 2,000 precincts, four to a hall, with every tenth 1 over | 8.8 s | 4.6 s |

## The code

| In site/src | What it has |
|-|-|
| app.stet | The page, with its claims about what may change the saved work |
| rules/ | The checks, totals, changes, updates' news, journal, undo stack and hints, with their claims |
| county/ | A county's precincts, and the invented Larkin. mistakes.stet gives away the answers. |
| returns_file/ | Reading a CSV file. returns_file.stet runs the steps, which are file_rows, columns and listings. problems words what's wrong, refusal picks the rows to show, and excerpt shows or withholds each. |
| desk.stet, unread_save.stet | The saved work and all that follows from it, and the upkeep of a save that can't be read |
| sheet.stet, group_order.stet | The table's rows, columns and groups, and the groups' order |
| browse.stet, sidebar_state.stet, printing.stet | What the clerk is looking at, and whether it's being printed |
| review.stet | A change that awaits its reason |
| commands.stet, announce.stet, report.stet | What the menu and the shortcuts do, the toasts, and the downloads' text |
| words.stet, hint_words.stet, typed_figure.stet | How figures and hints are written, and how a figure is read |
| spike_numbers.stet | Which of the chart's numbers are drawn, and where |
| views/ | What's drawn. front.stet has the claims that keep filters out of the verdict, grid_input.stet works around the grid, and printout.stet draws the table on paper, styled by site/print.css. |
| clerk.tests, pike.tests | The steps and the files that the tests share. A module's own tests are beside it. |

package.stet limits which modules may read the filters, or run a shortcut.

The page uses Stet's data table and its grid, dialog, toasts, tabs, menus, tooltips, shortcuts, combobox, uploads' file button and icons. It leaves out these:

- extra/undo keeps whole copies in memory. The journal is already the history, and outlasts a reload.
- extra/panes would keep the sidebar beside the table, where a narrow window needs it to be a drawer.
- The data table's column chooser could hide the unexplained ballots.
- The data table doesn't draw a refused file's rows. Each stands alone under its problem, and a phone's card would drop its headings.
- The grid isn't printed, since it takes about seven times as long as a plain table even without its bars.
- The grid's own cell editor would empty itself as "blank" was typed.
- dialog.confirm has no room for the verdict or the journal's download, so a new canvass asks in a dialog of its own.
- extra/diff_view compares text, and a change here is one number.

# The Canvass

A table for a deputy clerk who has to account for every ballot sent to her county's precincts. She can load her own returns. Until she does, it shows the 288 precincts of Larkin County, which is made up. Its overs and shorts net out to 2, but 814 ballots are unexplained. No candidate's votes appear.

It's a web page with no server, written in Stet. Stet's pages are experimental, and this one has been tried only in Chromium.

    stet run --watch    # serves the page, and needs Node 22.15 or later
    stet test           # the page's tests need Chromium
    stet test --scripts # also times printing
    stet prove

## Using it

- **Load a county.** In the ⋯ menu, choose "New canvass from a file…", pick a CSV file with the headings given below, and name the county. "Back to the sample county…" brings Larkin back.
- **Take in late and amended returns.** Choose "Update from a file…", look over what's new, settle any conflicts and give a reason. A mistake that's merely sent again doesn't undo its correction, unless an update in between sent a different count.
- **Look.** Sort, search, filter, and group by polling place, ballot style or scanner. Click a precinct for its sums and its poll workers' log (†).
- **Correct.** Double-click a figure, type over it or paste, and give a reason. Delete makes a figure blank.
- **Reassign.** Click a precinct, and then "Reassign ballots…".
- **Review the hints.** In Larkin, a few are wrong on purpose, and the log says so. Two sets of small errors make sense only by scanner or by ballot style.

Work is saved in the browser. If a save fails, the page says so until one works. It asks before it's left with anything unsaved or half entered. The ⋯ menu downloads the returns and the journal as CSV, or starts over.

## What the owner has settled

**The journal shows every figure that ever stood.**

- Only Start over, a new canvass and going back to the sample county erase a journal. Nothing else removes a line or renumbers one. A change keeps its number, time and reason, and is marked "Undone" while it doesn't stand, in the journal and under its precinct.
- Each Undo or Redo that does something adds a numbered, timed line, such as "Undid No. 1", and asks for no reason. A new change ends the chance to redo. The Journal tab counts the changes that stand.
- In the download, an Undo or Redo has a row for each figure that it changed. Applying all the rows in order to the figures first reported gives today's.
- A save from before these lines were kept gets an Undo line for each of its undone changes. Those come last, and their time is "unknown".

**A correction goes to the cell that she clicked.** A click or a double click takes just the cell that was under the pointer when she pressed, however long she holds still. Dragging selects a block.

**A number that's drawn on the chart can be read in full.**

- A spike that's off the scale has its number above the plot for an over, and below it for a short, where no spike or highlight reaches.
- On each side, the numbers are placed from the largest down, with ties in the county's order, and one is left off if it would touch one that's already placed. So a narrower window has fewer. Every spike stays, and its tooltip has its number.

**Printing takes no more than about three times as long as a plain table.** Paper has the verdict, the chart and each of the table's rows, as they're filtered, sorted, grouped and folded. Its bars have no rules or breaks.

**Several tabs may edit.** Browsers have no lock on storage, so of two changes that two tabs save within a few milliseconds, one may be lost without a word.

**A save that can't be read is kept.** Its warning stays through changes, reloads and Start over, until the clerk discards it, which asks first. She can download its exact text. Neither touches her new work. Only one is kept: if another save becomes unreadable, the later one takes its place.

**Blanks are spelled out.** A blank figure, or a cell that shows "?", is copied as "blank". Typing or pasting "blank", in any letter case, makes a figure blank, as an empty cell does. An erased figure's gap stops counting, and its precinct is incomplete.

**A hint helps every precinct that it touches.**

- Accepting one leaves each of them with fewer unexplained ballots. Of the moves that would, the one that explains the most is hinted.
- A move of scanned ballots is "Wrong scanner?", or "Wrong precinct?" if the two share a scanner.
- A precinct with a blank gets no hint for digits or packs. A pack is blamed on the unused ballots, and on those issued only if too few are unused. Neighbors who are over in one check and short in the other get none.

**Sorting first by Unexplained orders the groups too,** by their headings' totals and in the same direction. A total with a blank in it counts as just more than the same total without, so "?" lies between 0 and 1. Ties go by name, A to Z, in both directions. Under any other sort, the groups go by name.

**A file of returns is read whole, or refused whole.** It's CSV in UTF-8, as a spreadsheet saves it.

- Its headings, in any order or letter case, are Precinct, Polling place, Ballot style, Scanner, Issued, Scanned, Spoiled, Provisional, Unused and Check-ins. An optional Log has the poll workers' note. Other columns are ignored, and nothing from them is ever shown, saved or downloaded.
- Cells are trimmed, and rows of empty cells are skipped. Every other row has as many cells as the headings, and no heading that's read is repeated.
- It has 1 to 2,000 precincts, each listed once. A precinct's name has up to 20 characters, and is kept as written: "007" isn't "7".
- A precinct, place, style or scanner can't be empty. Names that differ only in letter case are the same, spelled as first written.
- A figure is read as if typed, so an empty one is blank.
- A refusal lists the first ten problems, by spreadsheet row and heading where they have them, and says how many more there are.

**A refusal shows the row that each listed problem names,** for a new canvass and for an update, until she chooses another file, unless that row is withheld.

- Its cells come in the file's order, each with its heading, trimmed and otherwise as written. An empty one reads "(empty)", and one of more than 40 characters shows its first 40 and "…".
- A row is shown once, after the last of its listed problems. The cell of each of those is marked, by more than color.
- No row is shown for a repeated heading, a broken quote, or a problem that names no row.

**A refused row is withheld if it might hold votes,** and a sentence in its place says why. Its problems are listed all the same. It might if any of these is so:

- It has too many or too few cells.
- One of the cells that would be shown has a line break inside it.
- It's at or below a second row of headings, which is any later row that has the word "Precinct" alone, in any letter case, under Precinct.

**A new canvass replaces the county.**

- It shows the number of precincts and the verdict, warns that the journal will be erased, offers its download, and waits for a yes. So does going back to the sample county. Start over keeps her county.
- The file's figures become those first reported. The chart and sorting by Precinct follow the file's order. Filters and hints set aside are cleared. Her county's name replaces Larkin's, and nothing calls it made up.

**An update never blanks a figure, and never overwrites the clerk's own unless she chose that.**

- Its file needs only Precinct and one figure's column, and nothing but those columns is read. It may list just some precincts, but none that isn't in the county.
- Unless the file is refused, the dialog names the figures that it has no column for, in the table's order, news or no news: "This file has no column headed Unused or Check-ins." A misspelled heading isn't guessed at, and an ignored one is never shown.
- A figure's *last received* value is from the latest standing update that had news of it, or else the one first reported. A cell is *news* if it isn't blank and differs from that. Other cells change nothing.
- If today's figure is the last received, or already the file's, the file's is taken. Otherwise it's a conflict, and she must choose "Keep mine" or "Take the file's". Either way the file's becomes the last received, so the same file then has nothing new.
- Each piece of news labels its three values "Last received", "Mine" and "The file's", on a phone too.
- It has one reason and makes one journal line, even if no figure changes, which names the file and lists the news and her choices. It undoes and redoes as one step. The download has an "Update" row for each figure changed. A file with no news adds no line.
- The figures first reported stay, blanks included. Show's "Corrected" lists the precincts with a figure that differs from its last received.

## Where the brief was silent

- A precinct has two checks. **Paper:** scanned + spoiled + provisional + unused = issued. **Voters:** scanned + provisional = check-ins. That takes provisional voters to sign the poll book, which not every county has them do.
- A ballot that fails both checks counts once, so +7 and +7 is 7 unexplained. Gaps on opposite sides add up, so +7 and −7 is 14.
- A group's totals include the precincts that a filter hides, and its heading says how many those are.
- The journal is kept in the browser, and isn't tamper-proof.
- Hints look for two neighboring digits that were swapped, and for up to three packs of 50. If neighbors mirror each other in only one check, the hint is about unused ballots or check-ins, and not the scanner.
- A figure is a whole number up to 999,999.
- A file's cells are separated by commas, and its headings are its first row that isn't empty. A row with too many or too few cells is one problem, and nothing is read past a broken quote.
- **A refused row is shown without its ignored columns,** since they may hold votes and are never shown. An update ignores all but Precinct and the figures.
- A line break at the very start or end of a quoted cell counts as inside it, though trimming would remove it. A second row of headings may have any number of cells.
- A shown row's headings are spelled as in the problems. Under a repeated heading, both cells are shown, and only the first can be marked.
- A name's or a cell's characters are counted as they're seen, so an accented letter is one. Groups go from A to Z whatever their case or accents, with "Scanner 9" before "Scanner 10".
- A new canvass keeps the sort and the grouping. Nothing that another tab meant for the last one touches it: an open form gives way to a notice, and a late Undo or Start over does nothing.
- An update's news follows other tabs' changes. A choice lapses if one of its conflict's three values changes. The verdict shows once every conflict has its choice.
- The table strikes out a figure's first report whenever today's differs, even if an update made the change.
- Downloads are named for the county, as in pike-journal.csv. A name that a spreadsheet would run as a formula gets a ' in them, which stays if that file is loaded.

## Known limits

- The page can't know what's a vote. A refusal still shows votes that are under a heading that's read, in a row that isn't withheld: in a second table whose headings don't have "Precinct" under Precinct, in a row that has lost one cell and gained another, or in a cell that stray quotes have stretched along one line.
- A refused row of an update shows only Precinct and the figures, so it lacks its polling place.
- An old mistake that's sent again undoes a correction, with no conflict, if an update in between agreed with that correction.
- A tab whose save failed saves nothing more once another tab has saved, and doesn't show that tab's changes. Only a reload helps, which loses its unsaved work.
- The journal's download has no trace of an update that changed no figure, nor of her choices or reason for it.
- A new canvass doesn't say if another tab has added to the journal since it was downloaded, so it can erase a change that's in no download.
- A check that needs a blank has no answer, even where the other figures alone are certainly over.
- Halls whose names differ only by a doubled space, a no-break space or a curly apostrophe are separate halls, so their mirrored precincts get no hint.
- A download writes a name such as "007" or "3-4" bare, so a spreadsheet may change it.
- A copy drops the "≥", so "≥7" is copied as "7".
- A paste refuses a figure that has both a comma and a space around it, such as " 1,150 ".
- The journal doesn't print, so paper has the corrections without their reasons. The top of the sidebar prints only after a table of under 20 rows.
- In a very short window, as at 400% zoom, the table has little or no height.

## The rules, and how they're kept

The proofs are about the page's calculations, whenever those finish. Three things are only tested, for every rule below:

- All that's drawn or downloaded.
- That the calculations get the right figures: today's, and those that the clerk saw when she opened a form.
- Reading a file: splitting it into numbered rows and cells, telling which column is which, and telling which precincts share a hall.

**Opposite errors never cancel.**

- Proved: The paper check and the voter check are the sums given above. A precinct's unexplained ballots are its larger gap, or both gaps if they're on opposite sides, and none is counted twice. Any total of overs, shorts or unexplained ballots is the sum of its precincts', and a column's total is the sum of the figures that are filled in.
- Proved, given one heading for each group's name: In each grouping, every precinct is in just one group, and the groups' unexplained ballots add up to the county's.
- Proved, given the groups' totals: Sorting by Unexplained puts the groups in order of those totals, and no sort loses a group.
- Only tested: That names go from A to Z, that the grid draws the headings in order, and that a precinct's group is its own hall, style or scanner. One test reads back every heading, and the precincts under it, in all three groupings.

**A blank is never zero.**

- Proved: A check that needs a blank has no answer, and its column's total is only a floor, which is never too high. A blank never adds to what's unexplained. The county is reconciled just when every precinct balances, with no blanks. Ballots never move into a blank or out of one, and no move leaves one behind.
- Only tested: That a cleared cell becomes a blank, and that its precinct, its group and the verdict then say so, in each layout and in the bars' spoken labels. Also, that a blank is copied as "blank", which can be typed or pasted back.

**Each correction needs a reason, and keeps the first figure.**

- Proved: No change in the journal has an empty reason, and a typed reason is refused unless it has a character that can be seen. Recording, updating, undoing and redoing leave the first figures alone. A correction sets the figures that it names, and no others. It's refused if any figure in one of its precincts has changed since the clerk saw it, and is otherwise accepted if it changes each figure that it names.
- Only tested: That the form asks for the reason, and takes any that can be seen. Also, which characters count as invisible.
- Only tested: That a click takes the cell that was pressed, at each edge of a scrolled table and while another tab moves the rows.

**Reassigning preserves the county total, and undoes as one step.**

- Proved: A move of at least one ballot between two precincts is accepted just when both figures are filled in and would stay from 0 to 999,999, and neither precinct has changed since the clerk saw it. The ballots leave and arrive, no other figure changes, and every column's total stays the same.
- Proved: After any run of records, undos and redos, Undo takes back the whole of the latest change and no more, and Redo makes the whole of the one undone last. Each tells the page which change that was. Today's figures are those of just the changes that stand.
- Checked whenever a save is read: That each of its journal's lines follows from those before it, that each change has a reason, and that its first figures are Larkin's, or else a row for each of her own precincts. If not, all of it is refused, and the page says so.
- Proved: Recording, updating, undoing and redoing never make a save fail that check, and work that passes it reads back as it was written.
- Only tested: That the browser keeps the save through a reload, and shares it between tabs. Also, that the page warns of a failed save, and asks before it's left.
- Only tested: That an unread save is kept and downloaded exactly, and that discarding it leaves the new work alone.

**The journal shows every figure that ever stood.**

- Proved: Recording, undoing and redoing never remove, alter or renumber a line. Each adds just one if it does something, and otherwise none. For each line, the download is given just the figures that it changed, with what they were and what they became.
- Only tested: The "Undone" marks, the opening of older saves, and the download's text. A test reads that back after generated runs of changes, undos and redos, and applies its rows in order.

**An update never blanks a figure, or overwrites the clerk's own unless she chose that.**

- Proved: A figure changes only to a count that the file has news of. One of her own changes only if she chose "Take the file's" for it, at the value that it has now. Each figure with news becomes the file's, unless she chose "Keep mine".
- A figure is *her own* only while it differs from its last received. So once an update agrees with her correction, even one from the page's own download, the next can change it with no conflict.
- Proved: A cell is news just when it isn't blank and differs from the last received, which is worked out from the updates that stand. An update is recorded, as one line, just when the file has news, none of it has changed since she saw it, and she has made a choice for each conflict and nothing else. Straight afterward, the same file has nothing new. What's proved above of Undo and Redo covers updates too.
- Only tested: That the dialog shows all the news and passes on her choices, that it names the columns that are missing, and what "Corrected" lists.

**Nothing from an ignored column is shown, saved or downloaded.**

- Proved, given which rows are second headings: What's shown of a refused row is the same whatever its ignored cells hold. A row is withheld just when it's at or below one, has too many or too few cells, or has a line break in a cell that would be shown. A withheld row keeps none of its text. Finding second headings, and the sentence that says why, are only tested.
- Only tested: That neither the columns' order nor the text in ignored cells changes what's read, and that an ignored column's votes are in no screen, save or download.

**The row that's shown is the one that its problem names, and a refused file changes nothing.**

- Proved, given the listed problems: A row comes after the last one that has its number, and after no other. Unless it's withheld, each cell that isn't ignored is there, in order and with its heading, and just those with a listed problem are marked.
- Only tested: That a problem names the right row and heading, and that a cell's text is shown as written, up to 40 characters. Also, that a refused file changes nothing.
- Only tested: Every other rule about files. Also, that a new canvass waits for a yes, and that nothing from the last one carries over to it.

**Hints change nothing until accepted.**

- Checked by the compiler: Only the two forms that ask for a reason record a change or an update. Only the Undo and Redo buttons and the keyboard's shortcuts undo or redo, only the masthead starts over, and only the dialogs that warn of it replace the county. The only other writes to storage are for setting hints aside and bringing them back, and for discarding or replacing an unread save.
- Proved: Starting over waits for a yes in a dialog, and so does discarding an unread save. Every hint can be accepted. A hinted correction balances its precinct. A hinted move stays in one hall. Every hint leaves each precinct that it changes with fewer unexplained ballots.
- Proved: Every mirrored pair in a hall gets its hint. That's two precincts with no blanks, one over and the other short by the same amount, in both checks or in one while the other is even. The exception is a move that would take a figure below 0 or above 999,999, as when the paper is 7 over but no ballots are unused.
- Only tested: That setting a hint aside leaves the figures alone, and that the form records only when it's submitted. Also, that swapped digits and miscounted packs are found, and so is a mix-up beside a blank or a second mistake, if the two are still over and short by the same amount and a move would help both. Which move is chosen there is only tested too.

**Filters never alter the verdict.**

- Checked by the compiler: The headline, the chart and the county's totals never read the search, the filters, the sort or the grouping, even through other code. The one exception is the button around each of the chart's spikes, which follows and moves the table's cursor.
- Only tested: That the button doesn't hide its spike, and that no filter reaches the verdict by changing something else that it reads. The tests compare the words, the totals and every mark on the chart under the search, Show and each of the three column filters, before and after a correction, and under all five at once.

**A number that's drawn on the chart can be read in full.**

- Proved, given the plot's width and a width for each character: Each number is its own precinct's, lies over its spike and within the plot, and is apart from the others on its side. The largest on each side is drawn, unless it's wider than the plot.
- Only tested: Measuring the plot, that the type fits those widths, which of the smaller numbers are drawn, and that nothing else is drawn across one.

**Every precinct in the table prints.**

- Only tested: That paper has the verdict and the screen's rows, and how long it takes.

## The code

| In site/src | |
|-|-|
| rules/ | The checks, totals, changes, updates' news, ledger, undo stack and hints, with their claims |
| county/ | A county's precincts, and the invented Larkin. mistakes.stet gives away the answers. |
| returns_file.stet, excerpt.stet | Reading a CSV file, its problems, and what's shown of a refused row |
| app.stet | The page, with its claims about what may change the saved work |
| sheet.stet, headings.stet | The table's rows, columns and groups, and the groups' order |
| spike_numbers.stet | Which of the chart's numbers are drawn, and where |
| desk.stet | The saved work, and all that follows from it |
| printing.stet | Whether the page is being printed |
| browse.stet, review.stet, sidebar.stet | What the clerk is looking at, and any change that awaits its reason |
| views/ | What's drawn. front.stet has the claims that keep filters out of the verdict. |

package.stet limits which modules may read the filters, or run a shortcut.

A save of the sample county is tied to its first figures, so after a change to those, the page says that older saves couldn't be read.

With 2,000 precincts, a correction, a sort or an Undo takes about 0.2 s, and under half a second with 10,000 hints. Every mirrored pair in a hall is a hint, so 1,000 overs and 1,000 equal shorts in one hall make a million, and a change then takes 16 s. The browser has room for 2,000 precincts and news of about 60,000 figures, after which the page says that it can't save.

Printing to PDF in headless Chromium takes these times, each the mean of four runs of test/print.mjs. No print dialog or printer was tried.

| County | The page | A plain table of as many rows and columns |
|-|-|-|
| Larkin | 1.3 s | 0.6 s |
| 400 precincts, all off the scale, with 4,000 hints | 1.9 s | 0.7 s |
| 2,000 precincts, four to a hall, with every tenth 1 over | 8.8 s | 4.6 s |

The page uses Stet's data table and its grid, dialog, toasts, tabs, menus, tooltips, shortcuts, combobox, uploads' file button and icons. It leaves out these:

- extra/undo keeps whole copies in memory. The journal is already the history, and outlasts a reload.
- extra/panes would keep the sidebar beside the table, where a narrow window needs it to be a drawer.
- The data table's column chooser could hide the unexplained ballots.
- The data table doesn't draw a refused file's rows. Each stands alone under its problem, and a phone's card would drop its headings.
- The grid isn't printed, since it takes about seven times as long as a plain table even without its bars. A plain one with the same rows takes its place.
- The grid's own cell editor would empty itself as "blank" was typed.
- dialog.confirm has no room for the verdict or the journal's download, so a new canvass asks in a dialog of its own.
- extra/diff_view compares text, and a change here is one number.

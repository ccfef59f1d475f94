# The Canvass

A table for a deputy clerk who has to account for every ballot sent to the 288 precincts of Larkin County, which is made up. Its overs and shorts net out to 2, but 814 ballots are unexplained. No candidate's votes appear.

It's a web page with no server, written in Stet. Stet's pages are experimental, and this one has been tried only in Chromium.

    stet run --watch    # serves the page, and needs Node 22.15 or later
    stet test           # the page's tests need Chromium
    stet prove

## Using it

- **Look.** Sort, search, filter, and group by polling place, ballot style or scanner. Click a precinct for its sums and its poll workers' log (†).
- **Correct.** Double-click a figure, type over it or paste, and give a reason. Delete makes a figure blank.
- **Reassign.** Click a precinct, and then "Reassign ballots…".
- **Review the hints.** A few are wrong on purpose, and the log says so. Two sets of small errors make sense only by scanner or by ballot style.

Work is saved in the browser. The ⋯ menu downloads the returns and the journal as CSV, or starts over.

## Where the brief was silent

- A precinct has two checks. **Paper:** scanned + spoiled + provisional + unused = issued. **Voters:** scanned + provisional = check-ins. That takes provisional voters to sign the poll book, which not every county has them do.
- A ballot that fails both checks counts once, so +7 and +7 is 7 unexplained. Gaps on opposite sides add up, so +7 and −7 is 14.
- A group's totals include the precincts that a filter hides, and its heading says how many those are.
- Undo takes the latest entry out of the journal, even one made in another tab. So the journal lists the changes that stand, and isn't a tamper-proof audit log.
- Hints look for two neighboring digits that were swapped, and for up to three packs of 50. If neighbors mirror each other in only one check, the hint is about unused ballots or check-ins, and not the scanner.
- A figure is a whole number up to 999,999.

## The rules, and how they're kept

| Rule | Proved | Only tested |
|-|-|-|
| Opposite errors never cancel | A precinct's unexplained ballots are at least the gap in either check, and none is counted twice. A group's are the sum of its precincts'. | The sums of the two checks and of each column, and which precincts are in a group |
| A blank is never zero | A check that needs a blank has no answer, and its column's total is only a floor. A blank never adds to what's unexplained. The county is reconciled just when every precinct balances, with no blanks. | That ballots can't be moved into a blank or out of one |
| Each correction needs a reason, and keeps the first figure | Recording, undoing and redoing leave the first figures alone. A correction sets the figures that it names, and no others. | That the form refuses an empty reason. The journal's type doesn't allow one either. |
| Reassigning preserves the county total, and undoes as one step | Every column's total stays the same, the ballots arrive, and no third precinct changes. One undo after a change restores every figure. | Redo, and undo after a reload |
| Hints change nothing until accepted | The compiler checks that only the form that asks for a reason records a change. A hinted correction balances its precinct. A hinted move stays in one hall, and leaves less unexplained. | That the hints that should be found are found |
| Filters never alter the verdict | | All of it. The verdict comes from a module that doesn't import the filters. |

All that's drawn, saved and downloaded is only tested. The proofs are about calls that return.

## The code

| In site/src | |
|-|-|
| rules/ | The checks, totals, changes, ledger and hints, with their claims |
| county/ | The invented county. mistakes.stet gives away the answers. |
| desk.stet | The saved work, and all that follows from it |
| browse.stet, review.stet, sidebar.stet | What the clerk is looking at, and any change that awaits its reason |
| views/ | What's drawn |

A save is tied to the figures first reported, so after a change to the county's figures, the page says that older saves couldn't be read.

The page uses Stet's data table and its grid, dialog, toasts, tabs, menus, tooltips, shortcuts, combobox and icons. It leaves out these:

- extra/undo keeps whole copies in memory. The journal is already the history, and outlasts a reload.
- extra/panes would keep the sidebar beside the table, where a narrow window needs it to be a drawer.
- The data table's column chooser could hide the unexplained ballots.
- extra/diff_view compares text, and a change here is one number.

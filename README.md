# Group Table Editor

An operation table of up to twelve elements, for making small algebraic examples that can be trusted. Type a few products and tick some laws. The page fills the cells that they force, shows the reasoning for each, and explains any contradiction. A finished table gets a report of its identity, inverses, orders and substructures, to copy out as text, JSON, Python or GAP. An unfinished one can list the different ways to finish it.

It's written in Stet, whose pages are experimental, and has only been tried in Chromium. There's no server, and the table is saved in the browser.

    stet run --watch                  # serves it at http://127.0.0.1:8080
    stet prove --thorough             # proves the claims
    stet test --thorough --scripts    # needs Node 22.15 or later, Chromium and Python 3
    stet release                      # writes the site to site/dist

## Using it

- Select a cell, and type an element's name or press it on the keypad. Row x, column y holds x·y. Delete clears the cell, Space goes to the next one, and Enter to the next empty one. A name that begins another, as 1 begins 10, goes in when you leave the cell, but a click or tap on the keypad drops it. Ctrl+Z undoes any change to the table.
- Select a forced cell to see why it's forced, or an empty one to see what can go there.
- **Finish it for me** picks one of the ways to finish the table, and types enough cells to force it.
- **List the ways** lists the different ways to finish the table, up to 200. Beside the list, mark any laws that must fail. The arrow keys, Home and End go from one entry's button to another. **Use this one** finishes the table as that entry, and **Copy the list** gives JSON with `complete`, `must_fail` and each entry's report in `structures`.
- **Go on typing to narrow the list.** Entries that have the new products stay as they are, and the others leave at once. That goes for any change that only adds typed products, even a paste, an Undo or another tab's.
- **The center** in a report has each z for which z·x = x·z, (z·x)·y = z·(x·y), (x·z)·y = x·(z·y) and (x·y)·z = x·(y·z), for every x and y. It may be empty.
- **Examples** replaces the table, and asks first if you've changed it.
- To check a table that you already have, set the size and the names, and paste its rows without their headings. They can come from a spreadsheet, plain text or a JSON list, and hold names, never positions. A dot skips a cell, and so does an empty one between tabs or commas. A space never skips a cell.
- **A paste with uneven rows is refused,** unless tabs separate its cells. So is plain text with an empty line before its last row, except in a single column, where that skips a cell, or where the other lines are the size of the whole table.

## The rules that it keeps

1. Every reported contradiction names specific elements that demonstrate it.
2. Clearing a typed cell removes all deductions that no longer follow.
3. A table is called a group only after every triple, the identity and all inverses have been checked.
4. Every listed way has the typed products, obeys the ticked laws and breaks each marked one.
5. No two listed ways are the same up to renaming, even by one that moves typed cells or the identity.
6. When the page says that these are all the ways, or that there are none, no way is missing.
7. Typing a product never loses or redraws an entry that has it, so long as the list stays.
8. No table in the list lacks a typed product, even for a moment.

Only the typed cells, the names and the laws are stored. After each change, a search works everything else out afresh, and writes down an argument for each thing that it finds. The search isn't proved. Its arguments are checked on every call, by a checker that is, and one that failed would give an error in place of a wrong table.

### Proved

A *completion* is a finished table that has the typed products and obeys the ticked laws. A *way* is a completion that also breaks each marked law.

The proofs are about the answers that the page is given. That it asks about the current table after each change, draws the answer, and acts on the right cell or entry is only tested. Nor do the proofs rule out an error or an endless search. They rest on the definitions in algebra/operation.stet, algebra/laws.stet, algebra/renaming.stet, algebra/substructures.stet, logic/theory.stet and ways/question.stet.

**The table** (sheet.stet, findings.stet, logic/argument.stet, prospects.stet, finishing.stet)

- A deduced product is in every completion. It follows from the cells that are typed now by valid steps, even during a contradiction.
- Clearing a cell removes that typed product and no other. Changing the laws, the identity or the names removes none.
- A contradiction is reported only if there's no completion. The cells that it blames are typed ones, and are impossible together. Fewer of them might be enough.
- A product is called possible only if some completion has it, and ruled out only if none does.
- **Finish it for me** and **Use this one** keep every typed cell, the names and the laws.

**The status line** (headline.stet)

- It says "This table can't be finished" exactly when a contradiction was found.
- It says "Complete" exactly when every cell is filled and the ticked laws hold. That table is the only completion, and is the one that gets a report.
- It says "It can be finished" only of a table that can be.
- If a forced cell or a contradiction was missed, it says that the search gave up or is still looking.

**The report** (algebra/kinds.stet, algebra/checks.stet, report/report.stet)

- The report and the status line call a table a group exactly when it's associative and has an identity and all inverses, whichever laws are ticked.
- A table really is of the kind that it's given, and of no more specific kind in the menu of laws. So a monoid is never just a magma, nor an abelian group just a group.
- Each of the eight laws gets a counterexample exactly when it fails, and the elements in that counterexample do break it.
- The center has exactly the elements that commute and associate with everything.
- The identity is right, and so are each element's inverses, order and generated subset. The rest of the report, such as a group's name and the list of substructures, is only tested.

**The list** (ways/listing.stet, ways/summary.stet)

- Every entry is a way, and no two are the same up to renaming. That holds during the search too, after it's cut short, and once the list is narrowed.
- The line says "These are all" or "There are none" only if every way is a renaming of an entry. It says that there are more only if the list is full and a way is missing from it. That a search ever gets that far, and the copy's `complete`, are only tested.
- Narrowing keeps just the entries that have all the typed products, with the same rows and in the same order. The search that follows never removes or changes one. Which changes narrow the list, and that the entries keep their order as others join them, are only tested.
- After narrowing, a list that said "Still searching" or "You stopped the search" still says so. That the search itself goes on, or stays stopped, is only tested.

**A paste** (pasting.stet)

- Unless it has tabs and no brackets, it's refused if the rows that were read from it differ in length. Splitting it into rows and cells, the rule for empty lines, and that a good paste is accepted are only tested.

### Checked on every call

These hold because the code checks the search's answer, and gives an error if it's wrong. The checks are proved, but that they never fail is only tested. The rules above about deductions, contradictions, possible products, "Complete" and the list rest on them.

- Each deduction, contradiction and ruled-out product comes with a valid argument about particular elements, and each table that the search finishes is a completion.
- A full table gets either a report or a contradiction.
- If a completion is known, **Finish it for me** leaves a complete table. After **Use this one**, the table is complete, and is that entry.
- Each step and dead end in the search for the list passes the same checker, and each table is checked to be a completion before it's listed.

### Only tested

*Drawn* tables are random ones, mostly made by shuffling a real structure (drawn.tests).

- **That the search finds the forced cells and the contradictions.** It's compared with brute force on drawn tables of three to six, and has to settle thousands more of four to six without giving up. From seven to twelve, what it finds is only tested on known structures (findings.tests, examples.tests).
- **The words of an explanation,** and which steps are listed for one cell. On drawn tables of every size, a test parses each sentence, down through nested cases, and checks it against the products shown before it. The report's objections are checked likewise. A few rare sentences only have fixed examples (wording.tests, proofreading.tests, report/report.tests).
- **The exports.** All four are read back and compared with plain answers, on drawn tables and on the seven groups that aren't commutative, with their identity moved. That covers the list of substructures, their generators and the normal subgroups too (report/reading_back.tests). Two Python exports are also run in Python (test/python_export.py).
- **The list's order, its limit of 200, its copy and its speed.** Lists, both fresh and narrowed, are compared with brute force on drawn tables of up to three, and fresh ones with known counts up to twelve (ways/listing.tests). The marks, the entries, the copy and when the list stays or goes are read back from the page (listing.tests, narrowing.tests). After every event in a page test, each listed table has to have the typed products (state/lister.stet). The largest lists are timed in Chromium, and one is watched there as it's narrowed (test/largest_lists.mjs).
- **Reading a paste, and the rule for names.** Drawn blocks with blanks are written in seven layouts and read back. In six more that don't mark the blanks, each has to be refused or else put every product in its own cell (pasting.tests, pasting_rows.tests, names.tests).
- **The order in which names are drawn.** Chromium measures each character on six tables with right-to-left names, and the page's text has to be in the same order as with other names (test/right_to_left.mjs, right_to_left.tests).
- **Some names and the diagram:** the names of the 24 groups, which kind is given when neither of two is a special case of the other, and which substructures are joined.
- **All that the page draws and does.** After each of a run of random edits to a table of three, its cells, its blame and whether it has a report are compared with brute force (editing.tests). Nested cases are unfolded and compared line by line (unfolding.tests). Each part of the keypad is clicked and tapped with and without an unfinished name (keypad.tests). After every event in a page test, the findings have to be those of the current table (state/editor.stet). Saving is tested across reloads and tabs (saving.tests), and a killed browser was only tried by hand.

## Limits

- **A search can give up, and says so when it does.** The one for forced cells does on a monoid of twelve with just i·a = k, k·c = c and m·f = e, after about a second. The one for the list gives up after about ten seconds' work, or after 28 seconds on a slow device. Neither can be asked to go on for longer.
- **Where a marked law can never fail,** the list for a large table says that the search gave up, and not that there are none. An example is a semilattice of twelve with Self-distributive marked.
- **A search whose files can't be loaded says that it gave up,** as when the connection is lost. Nothing says that this is why.
- **The status line doesn't learn from the list.** It can say that the search gave up while the list shows ways, or says that there are none.
- **Past 200 ways,** the list has the first 200 that were found. They can be much alike, and needn't include the kinds that would sort first.
- **The exports and the Rename field have names just as they're spelled.** So there, and in the exports' preview, a run of Hebrew or Arabic names is drawn from right to left.
- **A paste holds names, never positions.** So if the names are 1 and 0, in that order, the JSON export's table pastes back as a different one.
- **One table is saved.** All tabs share it, and Undo lasts only until a reload or another tab's edit, and goes back 1,000 changes. A save that can't be read gives way to a default without a word, though its text is kept in the browser.
- **An unfinished name is lost on a reload,** though it shows in its cell.
- **The GAP export has never been run.** GAP wasn't available, so the SmallGroup numbers haven't been compared with it either.

## Where the brief was silent

- **The search has a limit.** A quick one runs at each key, and if cells are left unsettled, a deeper one runs in a worker. On some large tables that gives up too. The page then says so, since an empty cell may be forced, or the table impossible.
- **The identity law names its element,** which can be changed beside the tick. The report finds the identity for itself.
- **Some laws imply others.** Inverses bring the identity law, and with associativity they bring Latin rows and columns. The page marks those as implied.
- **During a contradiction,** only the deductions that lead to it are shown, and there's no report. Untick the broken law to get one.
- **A table of several kinds** is called by the most specific. If there's more than one such, as for a semilattice with an identity, it's the one that comes first in the menu of laws.
- **An element's order** is the size of the closed subset that it generates. That's the usual order in a group, and still makes sense elsewhere. An inverse has to work from both sides.
- **A substructure** is a subset that's closed and isn't empty. In a monoid, it needn't have the identity.
- **Removing the last element** clears the typed cells that mention it. If it was the identity, the first element becomes that.
- **The list of ways** is sorted by kind, then by SmallGroup number, and then in the order found. It goes when a typed cell is cleared or replaced, when the size, laws or identity change, and when typing completes the table or leads to a contradiction, even one that only the deeper search finds. Undoing that change doesn't bring it back.
- **A narrowed list is filled up again,** unless you stopped its search. A table that left can come back under a renaming that has the new products, after the others of its kind and number. If the list had more than 200 or had given up, the search starts over for the new table, with a new allowance of work and time. So a narrowed list can differ from a fresh one in its order, in how its tables are drawn, and in which 200 it has.
- **In a paste,** a comma after a full row only ends it, and then doesn't count as a cell in a shorter row either. Among brackets, a tab is only spacing, `[]` is a row with no cells, and lines that share one pair of brackets are read as plain text.
- **Copy the list** gives the list as it stood when the button was last pressed.
- **A mark** outlasts the list, until its law is ticked or shown as implied, or the page is reloaded.
- **A name** has up to five characters, and has to show. Two names can't differ only by invisible characters, or by how an accent is encoded. Other names that look alike are allowed, such as letters from different alphabets, or some that mix digits with letters of both directions.
- **Products, equations and lists of names go from left to right,** whatever the names. A name itself goes from the right if it has letters, and all of them are written that way. In a product or a sentence, a name with any such character has an invisible mark at each end, which comes along if you select and copy it.

## The code

Apart from the scripts in test/, it's all in site/src, where each file's tests are beside it and the page tests are at the top.

| | |
|-|-|
| algebra/ | Finished tables: the laws, their checks, kinds, substructures and renamings |
| logic/ | Arguments, and the proved checker |
| search/ | The search that writes the arguments |
| findings.stet, prospects.stet, finishing.stet | Where the search's answers are checked |
| ways/ | The list of ways: the walk through all completions, and telling renamings apart |
| headline.stet, wording.stet | The words of the status line and the explanations |
| report/ | The report, its diagram's layout and its exports |
| state/, views/ | The page |

The page uses Stet's look, icons, dialog, menus, tabs, toasts, tooltips, shortcuts, list keys, undo and code view, and its data table for the report's elements. These parts were left:

- **The data table's grid,** for the operation table. It edits a scrolling list of records with fixed fields, where this is a square whose columns come and go. The operation table does use its cursor moves and clipboard reader.
- **The tree view,** for arguments by cases. Its rows are labels to select, where these are sentences and numbered steps to read.
- **The data table and long lists,** for the ways. Each way is a square of products, and their cards fill several columns, where a long list can only have one.

# Group Table Editor

This page makes small algebraic examples that you can trust, such as for testing a computer algebra system. You type a few products into a table of up to twelve elements, and tick the laws that it should obey. The page fills the cells that they force, shows its reasoning, and explains any contradiction. A finished table gets a report of its identity, inverses, orders and substructures, which you can copy as text, JSON, Python or GAP.

It runs in the browser, with no server. It's written in Stet, whose pages are experimental, and has only been tried in Chromium.

## An example: a group of four

1. Run `stet run --watch`, which needs Node 22.15 or later. When it has built the page, open http://127.0.0.1:8080. A first visit shows a group of six, with the laws of a group ticked.
2. Press **Clear table**, and then press **−** under Elements twice. Press **Rename**, enter `e a b c`, and press **Save names**. The identity law has already filled row e and column e.
3. Click the cell in row a and column a, which holds a·a, and type `e`. The status line above the table says "1 typed, 11 forced, 4 empty". Click a·b to see why it has to be c.
4. Click b·b and type `c`. The page says "This table can't be finished", because "nothing can go in b·a". Type `a` over it, and the page says "Complete: Abelian group".
5. Press **See the report**, and then **Copy** under "Copy it out". The text that you've copied begins like this:

```
Cyclic group C₄
SmallGroup(4, 1)
It's a group: 64 triples, the identity and 4 inverses were all checked.

· | e a b c
--+--------
e | e a b c
a | a e c b
b | b c a e
c | c b e a

Identity: e
Generated by: b
Center: {e, a, b, c}
```

## Rules that must always hold

A *completion* is a finished table that has the typed products and obeys the ticked laws. A *way* is a completion that also breaks each law that you've marked to fail.

1. Every reported contradiction names specific elements that demonstrate it.
2. Clearing a typed cell removes all deductions that no longer follow.
3. A table is called a group only after every triple, the identity and all inverses have been checked.
4. Every table in the list is a way, and never lacks a typed product even for a moment.
5. No two listed ways are the same up to renaming, even by one that moves typed cells or the identity.
6. When the page says that these are all the ways, or that there are none, no way is missing.
7. Typing a product never loses or redraws an entry that has it, so long as the list stays.
8. A paste with uneven rows is refused and changes nothing, unless tabs separate its cells.
9. The center has exactly the elements that commute and associate with everything, and may be empty. So z is in it when z·x = x·z, (z·x)·y = z·(x·y), (x·z)·y = x·(z·y) and (x·y)·z = x·(y·z) for every x and y.
10. On the page, x·y never looks like y·x, whatever the names. Products, equations and lists of names all go from left to right.

## Using the page

### Filling the table

- Select a cell, and type a name or press it on the keypad. Delete clears the cell, Space goes to the next one, and Enter goes to the next empty one. Ctrl+Z undoes any change to the table.
- A name that begins another, as 1 begins 10, is *unfinished* until you leave the cell, and then it goes in. Escape, Backspace, Delete, a paste, or a click or tap on the keypad drops it.
- Select a forced cell to see why it's forced, or an empty one to see what can go there.
- During a contradiction, only the deductions that lead to it are shown, and there's no report. Untick the broken law to get one.
- **Finish it for me** picks a completion, and types enough cells to force it.
- **Examples** replaces the table, and asks first if you've changed it.

### Elements and laws

- A name has up to five characters, and has to show. Two names can't differ only by invisible characters, or by how an accent is encoded.
- A name is drawn from the right if it has letters, and all of them are written that way.
- The identity law names its element, which you can change beside the tick.
- Inverses imply the identity law, and with associativity they imply Latin rows and columns. The page marks those laws as implied.
- Removing the last element clears the typed cells that mention it. If it was the identity, the first element becomes that.

### Pasting

To check a table that you already have, set the size and the names, and paste its rows without their headings. They can come from a spreadsheet, plain text or a JSON list, and hold names, never positions. The block goes in from the selected cell, unless it's the size of the whole table.

- A dot skips a cell, and so does an empty cell between tabs or commas. A space never does.
- In plain text, an empty line before the last row makes the rows uneven (rule 8). But in a single column it skips a cell, and it's ignored if the other lines are the size of the whole table.
- A comma after a full row only ends that row, and then doesn't count as a cell in a shorter row either.
- Among brackets, a tab is only spacing, `[]` is a row with no cells, and lines that share one pair of brackets are read as plain text.

### The report

- The report finds the identity for itself, and an inverse has to work from both sides.
- A table of several kinds is called by the most specific. If there's more than one such, as for a semilattice with an identity, it's the one that comes first in the menu of laws.
- A substructure is a subset that's closed and isn't empty. In a monoid, it needn't have the identity.
- An element's order is the size of the closed subset that it generates, which in a group is the usual order.

### The list of ways

**List the ways** shows up to 200 ways to finish the table, sorted by kind, then by SmallGroup number, and then in the order found. The arrow keys, Home and End go from one entry's button to another.

- Beside the list, mark any laws that must fail. A mark outlasts the list, until its law is ticked or shown as implied, or the page is reloaded.
- **Use this one** finishes the table as that entry.
- **Copy the list** gives the list as it stood when you last pressed that button. It's JSON, with `complete`, `must_fail` and each entry's report in `structures`.
- Any change that only adds typed products *narrows* the list, even a paste, an Undo or another tab's edit. The entries that lack those products leave at once.
- A narrowed list is filled up again, unless you stopped its search. A table that left can come back renamed, after the others of its kind and number. If the list had more than 200 or had given up, the search starts over with a new allowance of work and time. So a narrowed list can differ from a fresh one in its order, in how its tables are drawn, and in which 200 it has.
- The list goes when a typed cell is cleared or replaced, or the size, laws or identity change. It also goes when typing completes the table or leads to a contradiction, even one that only the deeper search finds. Undoing that change doesn't bring it back.

## Limits

- **The search for forced cells can give up.** A quick one runs at each key, and a deeper one follows if cells are left unsettled. If that gives up too, the page says so, since an empty cell may be forced or the table impossible. In one trial, that happened on about one in ten random tables of seven to twelve, and does on a monoid of twelve with just i·a = k, k·c = c and m·f = e. Such tables can pause the page for a second.
- **The search for ways can give up too,** and says so, after about ten seconds' work, or after 28 seconds on a slow device. It does on a large table where a marked law can never fail, such as a semilattice of twelve with Self-distributive marked. Neither search can be asked to go on for longer.
- **A search whose files can't be loaded says that it gave up,** as when the connection is lost. Nothing says that this is why.
- **The status line doesn't learn from the list.** It can say that the search gave up, and not offer **Finish it for me**, while the list shows ways, or says that there are none.
- **Past 200 ways, the list has the first 200 that were found.** They can be much alike, and needn't include the kinds that would sort first.
- **One table is saved, in the browser, and all tabs share it.** Undo goes back 1,000 changes, and lasts only until a reload or another tab's edit. An unfinished name is lost on a reload. A save that can't be read gives way to a default without a word, though its text is kept in the browser. If storage is full, the page says so, and editing goes on.
- **The JSON export's table holds positions, so it can't be pasted back.** If the names are 1 and 0, in that order, it goes in as a different table with no warning.
- **Some layouts can't be pasted.** Names can't be in single quotes, or separated by no-break spaces. Among tabbed rows, a last tab or an empty line counts as cells, so a whole table won't fit.
- **Two names can still look alike,** such as letters from different alphabets, or some that mix digits with letters of both directions.
- **Rule 10 uses invisible marks.** In a product or a sentence, a name with a right-to-left character has one at each end, which comes along if you select and copy it. The exports, their preview and the Rename field have none, so a run of Hebrew or Arabic names is drawn there from right to left.
- **The GAP export has never been run.** GAP wasn't available, so the SmallGroup numbers haven't been compared with it either.

## What is proved, and what is only tested

Only the typed cells, the names and the laws are stored. After each change, a search works everything else out afresh. The search isn't proved, so **its answers are checked on every call.** Each deduction, contradiction and finished table has to pass a proved checker, and a wrong one gives an error. It's also checked that a full table gets a report or a contradiction, and that **Finish it for me** and **Use this one** complete the table as the one that was picked. That these checks never fail is only tested.

The proofs rest on those checks, and on the definitions in logic/theory.stet, ways/question.stet and algebra/. They don't rule out an error or an endless search.

- **Deductions.** It's proved that a deduced product is in every completion, and follows by valid steps from the cells that are typed now, even during a contradiction. A product is called possible only if some completion has it, and ruled out only if none does.
- **Contradictions.** It's proved that one is reported only if there's no completion. The cells that it blames are typed ones, and are impossible together, though fewer might be enough.
- **Edits.** It's proved that clearing a cell removes that typed product and no other, and that changing the laws, the identity or the names removes none. Finishing the table keeps every typed cell, the names and the laws.
- **The status line.** It's proved to say "This table can't be finished" exactly when a contradiction was found, and "It can be finished" only of a table that can be. It says "Complete" exactly when every cell is filled and the ticked laws hold, and that table is then the only completion. If a forced cell or a contradiction was missed, it says that the search gave up or is still looking.
- **The report.** It's proved that a table is called a group exactly when it is one, whichever laws are ticked. A table is of the kind that it's given, and of no more specific one in the menu. A law gets a counterexample exactly when it fails, and those elements do break it. The identity, the center, and each element's inverses, order and generated subset are right. The rest, such as a group's name and the list of substructures, is only tested.
- **The list.** It's proved that every entry is a way, that rules 5 and 6 hold, and that the list says there are more only if it's full and a way is missing. Narrowing keeps just the entries that have the typed products, unchanged and in order, and a list that said it was searching or stopped still says so. The search never removes or changes an entry. The sorting, the limit of 200, the copy, and when the list stays or goes are only tested.
- **Pastes.** It's proved that the rows read from a paste are refused if they differ in length, unless it has tabs and no brackets. Splitting the text into rows and cells is only tested, and so is accepting a good paste.

Everything else is only tested:

- **The search finds what there is to find.** Forced cells and contradictions are compared with brute force on random tables of three to six, and lists on tables of up to three. Larger ones are only compared with known structures and counts.
- **The page asks about the current table, draws the answer and acts on the right cell or entry.** Page tests read it back, and cover the keys, the names and saving. Scripts measure rule 10 and time the largest lists in Chromium. A killed browser was only tried by hand.
- **The words of an explanation are right.** A test parses each sentence on random tables of every size, and checks it against the products shown before it. A few rare sentences only have fixed examples.
- **The exports are right.** All four formats are read back and compared with plain answers, and two Python exports are run in Python.

## The code

    stet prove --thorough             # proves the claims
    stet test --thorough --scripts    # needs Node, Chromium and Python 3
    stet release                      # writes the site to site/dist

Apart from the scripts in test/, it's all in site/src. A module's own tests are beside it.

| | |
|-|-|
| sheet.stet, pasting.stet | What a person has entered, and how a paste is read |
| names.stet, direction.stet, notation.stet | Which names are allowed, which way each is drawn, and how products are written |
| algebra/ | Finished tables: their laws, kinds, substructures and renamings |
| logic/ | Arguments, and the proved checker |
| search/ | The search that writes the arguments |
| findings.stet, prospects.stet, finishing.stet | The search's answers, once they're checked |
| ways/ | The list of ways, and the search that fills it |
| headline.stet, wording.stet | The words of the status line and the explanations |
| report/ | The report, its diagram's layout and its exports |
| state/, views/ | The page |
| page_tests/ | Tests that open the page, with a file for each subject |
| test_support/ | The tests' helpers and slow models |

The page uses Stet's look, icons, dialog, menus, tabs, toasts, tooltips, shortcuts, list keys, undo and code view, and its data table for the report's elements. It leaves out these parts:

- The data table's grid edits a scrolling list of records with fixed fields, but the operation table is a square whose columns come and go. It does use that grid's cursor moves and clipboard reader.
- The tree view's rows are labels to select, but an argument by cases has sentences and numbered steps to read.
- The data table and long lists have one column of rows, but the ways are squares whose cards fill several.

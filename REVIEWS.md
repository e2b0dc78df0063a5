# Reviews

## 2027-01-08, after "Keep the list while I type"

**No bug found.** Everything was tried on the built site, in Chromium.

- 162 random runs on tables of two to five, with random laws, marks and Stop. Products came by key, keypad, paste and another tab. After each of the 675, the cells, the list, its line and its copy were compared with a separate brute force.
- 140 random runs on tables of six to twelve, narrowing the list and then finishing the table. None gave a wrong table or an error. The slowest list took 27 seconds, with three browsers running at once.
- Undo and Redo from the list and inside Rename, 100 products typed quickly into a list of semigroups of twelve, 40 quick changes of a mark, a double click on **Use this one**, a tab that was frozen while another edited, and names of five wide characters.

### For the owner to decide

None of these gives a wrong table.

1. **The status line doesn't learn from the list.** Take eight elements, with Commutative, Latin rows and Idempotent ticked, and list the ways. The list says "There are none", while the status line still says "The search gave up before it could tell if this can be finished". It says the same above 44 listed ways, and offers no **Finish it for me**, for eight elements with Associative and Self-distributive ticked and f·b = d, h·a = e, d·f = e, b·e = e and a·d = h typed.
2. **A lost connection is reported as a search that gave up.** Do the ticket's case 1, but stop the site's server before typing c·c = e. The line at once says "2 ways listed. The search gave up, so there may be others", and a fresh list has none. Nothing says that the connection is why. It doesn't happen if the server lets the browser cache the site's files.
3. **A name that begins another can cost the list, or be lost.** Take a group with the names 0 to 11, and list the ways. Type 1 in the empty cell 2·3, and then press 11 on the keypad. The list goes, though the table has only gained 2·3 = 11. A 1 that shows in the selected cell is also gone after a reload.

These limits in README.md could mislead a user or lose work. An earlier ticket accepted Hebrew names, pasting by name and one saved table, so they're only here for the record.

- With the names 1 and 0, pasting the positions `[[0,1],[1,1]]`, as the JSON export writes them, gives a different table with no warning.
- With Hebrew names, the product of row א and column ב is drawn with ב on the left.
- A save that's cut short gives way to the first example, with no notice.

The two searches that README.md says give up, on a monoid and a semilattice of twelve, do, and say so. The GAP export wasn't run.

## 2027-01-08, a second look, away from the list

**One bug found, in pasting.** Everything was tried on the built site, in Chromium, with real mouse, key and clipboard events.

### Bug: a blank in plain text moves the products after it into the wrong cells

Take three elements named 0, 1 and 2, tick only Commutative, and paste the upper half of the table for the larger of two numbers, lined up with spaces:

```
0 1 2
  1 2
    2
```

- **The right answer** is 1·1 = 1, 1·2 = 2 and 2·2 = 2, and so "Complete: Semilattice". README.md says that rows can come from plain text, and that "a dot or a blank skips a cell". The same block gives that answer with dots, tabs or commas. If spaces can't mark a blank, refusing the paste would at least not be wrong.
- **The page** types the rows `0 1 2`, `1 2 .` and `2 . .`, so that 1·1 = 2. There's no warning, and it says "Each empty cell can still go more than one way."

It also overwrites typed cells. With e, a and b and no laws, paste the lines `e a b`, `a b e` and `b e a`. Then paste them again with a space in place of the middle b, as in `a   e`. Nothing should change, but a·a becomes e, and the group becomes "Complete: Magma". A row that's all blank moves the later rows up in the same way: `e a b`, an empty line and `b e a` put `b e a` in row a.

### For the owner to decide

1. **What is the center of a table that isn't associative?** The report gives the elements that commute with all the others, and neither the page nor README.md says so. A loop's center usually has to associate with everything too. The loop with the rows `e a b c d f`, `a e c d f b`, `b c e f a d`, `c d f e b a`, `d f a b e c` and `f b d a c e` is given all six elements, where that definition gives {e}. The exports' `center` could so disagree with the system that's being tested.
2. **The question before an example promises too much.** It says "Undo can bring yours back until this tab is closed or reloaded". After **Replace it**, one edit in another tab disables Undo, and the table is gone. README.md gives that limit, but the dialog doesn't.

### What else was tried

- 10,491 random actions over all the page's controls, in 90 runs at three widths, with odd names. None gave an error. Each of the 1,752 times that a report showed, its identity, generators, center, inverses, orders, substructures and the diagram's nodes matched a separate calculation.
- 153 random runs on tables of seven to twelve, typing products and unfolding contradictions. The deeper search took under four seconds, and the page paused for a second at most. On 167 of 1,841 tables it gave up, and said so.
- All 256 sets of laws on empty tables of one, two and twelve, for errors and hangs. Three gave up at twelve, and said so.
- The Copy button in all four formats, with 4,095 closed subsets and with names such as `<b>`, `'` and an emoji. The Python copy ran, and equalled the JSON one. GAP wasn't run.
- About twenty other layouts of paste. A tab at the end of each row, a spare blank line around tabbed rows, single quotes and no-break spaces are refused with a message.
- Full storage, which gives a notice, a killed browser, Back after another tab's edit, typing 144 cells at full speed with the names 0 to 11, 144 Undos, and Undo and paste behind a dialog.

# Reviews

## 2027-01-08, after "Keep the list while I type"

**No bug found.** Everything was tried on the built site, in Chromium.

- 162 random runs on tables of two to five, with random laws, marks and Stop. Products came by key, keypad, paste and another tab. After each of the 675, the cells, the list, its line and its copy were compared with a separate brute force.
- 140 random runs on tables of six to twelve, narrowing the list and then finishing the table. None gave a wrong table or an error. The slowest list took 27 seconds, with three browsers running at once.
- Undo and Redo from the list and inside Rename, 100 products typed quickly into a list of semigroups of twelve, 40 quick changes of a mark, a double click on **Use this one**, a tab that was frozen while another edited, and names of five wide characters.

### For the owner to decide

None of these gives a wrong table.

1. **The status line doesn't learn from the list.** Take eight elements, with Commutative, Latin rows and Idempotent ticked, and list the ways. The list says "There are none", while the status line still says "The search gave up before it could tell if this can be finished". It says the same above 44 listed ways, and offers no **Finish it for me**, for eight elements with Associative and Self-distributive ticked and f·b = d, h·a = e, d·f = e, b·e = e and a·d = h typed.
2. **A lost connection is reported as a search that gave up.** Do the ticket's case 1, but stop the site's server before typing c·c = e. The line at once says "2 ways listed. The search gave up, so there may be others", and a fresh list has none. Nothing says that the connection is why. It doesn't happen if the server lets the browser cache the site's files.
3. **A name that begins another can cost the list, or be lost.** Take a group with the names 0 to 11, and list the ways. Type 1 in the empty cell 2·3, and then press 11 on the keypad. The list goes, though the table has only gained 2·3 = 11. A 1 that shows in the selected cell is also gone after a reload.

These limits in README.md could mislead a user or lose work. An earlier ticket accepted Hebrew names, pasting by name and one saved table, so they're only here for the record.

- With the names 1 and 0, pasting the positions `[[0,1],[1,1]]`, as the JSON export writes them, gives a different table with no warning.
- With Hebrew names, the product of row א and column ב is drawn with ב on the left.
- A save that's cut short gives way to the first example, with no notice.

The two searches that README.md says give up, on a monoid and a semilattice of twelve, do, and say so. The GAP export wasn't run.

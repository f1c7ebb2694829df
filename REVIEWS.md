# Reviews

## 2027-01-06, at 128b498

**No bug was found.**

### Tried, on the built program
- 4,000 generated pairs of a stocktake and a list, of up to 130,000 lines, against an independent model of `check` and `reconcile`. They had mixed line endings, byte-order marks, stray bytes, repeats, long lines and places, headings of up to 1 MB, and each heading option given rightly and wrongly. Every report, summary, refusal and exit code matched.
- Five million lines. `check` matched the sample's key, and took 9 ms with or without a heading. `reconcile` took 4 s with random or consecutive serial numbers, and 20 s with every line wrong. Both took a line of 300 MB.
- Either file cut short, added to, saved, replaced or removed during the report. Links, a file as its own list or output, and the program piped into itself.
- Terminals, named pipes, sockets, input a byte at a time, a pipe and a pager that stall for 70 s, closed and full streams, signals and odd command lines.

### For the owner to decide
Each of these follows a rule in the ticket, README.md or NOTES.md, but could hurt a user. The worst is first.

1. **The refusal to write into a file can itself damage it.** Let `f` be `400638133334\n755361038567`, with no last line ending. `check f >> f 2>&1` exits with 2, and line 2 becomes `755361038567stocktake: the input is also the output`. `reconcile list f &>> list` adds that message to the list. You accepted that standard error isn't checked, but also asked that the file keep its bytes. Should the refusal be silent here?
2. **A heading option that's given by mistake can hide a bad first label.** `printf '4O0638133334\n755361038567\n' | stocktake check --heading` exits with 0, as it does with `40063813333` first. With the list `755361038567 ,B-03\n400638133334,A-12\n` and only `400638133334` typed, `reconcile --list-heading` says `1 listed, 0 missing` and exits with 0. Should a first line that's one slip from a label be reported? NOTES.md asks this too.
3. **A list whose lines end in CR alone is read as one label with a long place.** With the list `400638133334,A-12\r755361038567,B-03\r` and only `400638133334` typed, `reconcile` says `1 listed, 0 missing` and exits with 0. If the other label is typed, it's called unlisted. Should a CR in a place be refused?
4. **A cell with a line break in it puts the later line numbers out from the sheet's rows.** `printf '"Label\nnumber"\n400683133334\n' | stocktake check --heading` calls the rest of the heading malformed, and gives line 3 for row 2. The ticket asks both that only one line is skipped and that numbers are rows. Which should win?
5. **A place can lose the part that names the shelf.** `Warehouse North, Aisle 12, Rack 4, Shelf 3` is shown as `"Warehouse North, Aisle 12, Rack "...`, and `Склад` as `\xd0\xa1` and so on. Should places be shown whole, and in their own letters?
6. **Twelve digits on line 1 can give a puzzling answer** (NOTES.md's first question). With the options, a real heading of `202701061649` is still called mistyped, or refused in a list. `check --heading` says `the input is empty` of a file that holds one good label.
7. **A pipe hides which file it came from.** If the list has no places, `cat list | stocktake reconcile list` is a perfect count. `cat f | stocktake check >> f` adds the report to `f`.

The limits that you've already settled are as README.md gives them: `check` passes a file that was cut at a line's end, a repeat and `000000000000`, and misses a change that keeps the file's size and time.

# Reviews

## 2027-01-06, at 128b498

**No bug was found.**

### Tried, on the built program
- 4,000 generated pairs of a stocktake and a list, of up to 130,000 lines, against an independent model of `check` and `reconcile`. They had mixed line endings, byte-order marks, stray bytes, repeats, long lines and places, headings of up to 1 MB, and each heading option given rightly and wrongly. Every report, summary, refusal and exit code matched.
- Five million lines. `check` matched the sample's key, and took 9 ms with or without a heading. `reconcile` took 4 s with random or consecutive serial numbers, and 20 s with every line wrong. Both took a line of 300 MB.
- Either file cut short, added to, saved, replaced or removed during the report. Links, a file as its own list or output, and the program piped into itself.
- Terminals, named pipes, sockets, input a byte at a time, a pipe and a pager that stall for 70 s, closed and full streams, signals and odd command lines.

### For the owner to decide
Each of these follows a rule in the ticket, README.md or NOTES.md, but could hurt a user. The worst is first.

1. **The refusal to write into a file can itself damage it.** Let `f` be `400638133334\n755361038567`, with no last line ending. `check f >> f 2>&1` exits with 2, and line 2 becomes `755361038567stocktake: the input is also the output`. `reconcile list f &>> list` adds that message to the list. You accepted that standard error isn't checked, but also asked that the file keep its bytes. Should the refusal be silent here?
2. **A heading option that's given by mistake can hide a bad first label.** `printf '4O0638133334\n755361038567\n' | stocktake check --heading` exits with 0, as it does with `40063813333` first. With the list `755361038567 ,B-03\n400638133334,A-12\n` and only `400638133334` typed, `reconcile --list-heading` says `1 listed, 0 missing` and exits with 0. Should a first line that's one slip from a label be reported? NOTES.md asks this too.
3. **A list whose lines end in CR alone is read as one label with a long place.** With the list `400638133334,A-12\r755361038567,B-03\r` and only `400638133334` typed, `reconcile` says `1 listed, 0 missing` and exits with 0. If the other label is typed, it's called unlisted. Should a CR in a place be refused?
4. **A cell with a line break in it puts the later line numbers out from the sheet's rows.** `printf '"Label\nnumber"\n400683133334\n' | stocktake check --heading` calls the rest of the heading malformed, and gives line 3 for row 2. The ticket asks both that only one line is skipped and that numbers are rows. Which should win?
5. **A place can lose the part that names the shelf.** `Warehouse North, Aisle 12, Rack 4, Shelf 3` is shown as `"Warehouse North, Aisle 12, Rack "...`, and `Склад` as `\xd0\xa1` and so on. Should places be shown whole, and in their own letters?
6. **Twelve digits on line 1 can give a puzzling answer** (NOTES.md's first question). With the options, a real heading of `202701061649` is still called mistyped, or refused in a list. `check --heading` says `the input is empty` of a file that holds one good label.
7. **A pipe hides which file it came from.** If the list has no places, `cat list | stocktake reconcile list` is a perfect count. `cat f | stocktake check >> f` adds the report to `f`.

The limits that you've already settled are as README.md gives them: `check` passes a file that was cut at a line's end, a repeat and `000000000000`, and misses a change that keeps the file's size and time.

## 2027-01-07, at 5c2512e

**No bug was found.** This review looked where the one above didn't.

### Tried, on the built program
- Forty odd file names, `..` after a link, a removed or very deep working folder, deleted files that are still open, /dev/fd and /proc, and modification times from before 1970 to the largest there is.
- About 1,500 runs with a system call made to fail: a read, a write, an open, a stat, a request for memory or a new thread. Also low limits on open files, file size and stack, a lost terminal, a reset socket, non-blocking pipes, and stopping and resuming. No failed read or write passed as a result.
- A file of 4.5 GB, a line of 5 GB, and 4.5 billion lines through a pipe. The line numbers and counts were right past 2^32.
- Five million lines with alternating line endings, blank lines between them, a digit dropped from each, or nothing printable. `check` took under 0.5 s and `reconcile` under 20 s, and twenty million wrong lines took it no more memory than five million.
- 600 samples with extreme seeds and numbers of errors. Each key named exactly the bad lines, with the right label and kind of mistake.
- A stocktake that changes while the list is still being read. Sheets saved as UTF-16, with semicolons or with quotes, and files joined together.

### For the owner to decide
These are besides the seven above. None breaks a written rule. The worst is first.

1. **Joining two lists can lose a label.** Let `a` be `400638133334,A-12`, with no last line ending, which is allowed, and let `b` be `755361038567,B-03\n`. After `cat a b > list`, the second label is part of the first one's place. With only `400638133334` typed, `reconcile list` says `1 listed, 0 missing` and exits with 0. Should a place that holds a good label be refused? That would catch the third point above too.
2. **A heading can take many labels with it.** `printf 'Label\r400683133334\r400638133334\r\n755361038567\n' | stocktake check --heading` says `1 line: 1 good` and exits with 0, though a label is mistyped. That's a sheet with CR-only line endings, which was then added to in another program. Before it was added to, it gets `the input is empty`. Should a heading with a CR inside it be refused?
3. **A list that was cut short before the run is taken as whole.** Cut `400638133334,A-12\n755361038567,B-03\n` after its first line, and the second label is never missing, or is called unlisted if it's typed. Cut it after `B-0`, and the clerk is sent to `"B-0"`. You accepted a cut at a line's end for `check`. Does that go for the list too?
4. **A spreadsheet can drop a label's leading zeros,** and one sample label in ten has some. If `009432820462` is saved as `9432820462`, it's called too short, though the clerk typed it correctly, and `reconcile` calls it missing with no hint. Should README.md say to format that column as text?
5. **A large sample can't serve as a stock list,** since its labels can repeat. The output of `sample 200000` is refused with `stock list line 102606: already on line 46511`, and `sample 5000000` has 1,540 repeated labels that aren't in its key. Should a sample's labels all differ?
6. **If the system refuses a new thread, `check` of a large file stops.** It says that it ran out of memory, and exits with 102, which README.md doesn't list. This was seen with `strace -f -e inject=clone:error=EAGAIN`, which imitates a limit on processes. `STET_CORES=1` gets the report. Should README.md say so?

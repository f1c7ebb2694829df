# stocktake

This command finds the mistyped labels in a warehouse stocktake, and tells you which lines to go back and read again. Build it and try it from this folder:

    $ stet build -o tmp/stocktake
    $ printf '400638133334\n400683133334\n4006381333\n40O638133334\n' | tmp/stocktake check
    line 2: "400683133334" mistyped: the check digits don't match
    line 3: "4006381333" malformed: too short
    line 4: "40O638133334" malformed: stray character in column 3
    4 lines: 1 good, 1 mistyped, 2 malformed

## Checking a stocktake

Save the stocktake with one label on each line, and run `tmp/stocktake check FILE`. Without FILE, it reads standard input. The failures go to standard output, and the summary goes to standard error.

If the file begins with a heading, add `--heading`. The heading is skipped but is still line 1, so the line numbers match your sheet. A first line that looks like a label is checked anyway.

| Exit code | What it means |
|-|-|
| 0 | There's nothing to report. |
| 1 | The report lists something to look at. |
| 2 | The command line is wrong, or an input can't be used, as when it's empty, unreadable, changed during the run or also the output. |
| 3 | The report couldn't be written. |

To practice on a made-up file, use `sample`. With `--key` it lists the errors that it planted, and `--seed N` gives another file.

    $ tmp/stocktake sample 5000000 --errors 100 > tmp/labels.txt
    $ tmp/stocktake check tmp/labels.txt > tmp/report.txt
    5,000,000 lines: 4,999,900 good, 32 mistyped, 68 malformed

## Comparing it with the stock list

`reconcile LIST [FILE]` also finds the labels that were skipped or typed twice, and says which shelf to go back to. Each line of LIST has a label, which may be followed by a comma and its place. If the list begins with a heading, add `--list-heading`.

    $ printf '400638133334,A-12\n755361038567,B-03\n999658040070\n' > tmp/stock.txt
    $ printf '755361038567\n400683133334\n446342387940\n755361038567\nhello\n' | tmp/stocktake reconcile tmp/stock.txt
    line 2: "400683133334" mistyped: the check digits don't match
    line 3: "446342387940" unlisted: not on the stock list
    line 4: "755361038567" repeated: first on line 1
    line 5: "hello" malformed: stray character in column 1
    missing: "400638133334" at "A-12", maybe line 2
    missing: "999658040070"
    5 lines: 1 found, 1 repeated, 1 unlisted, 1 mistyped, 1 malformed; 3 listed, 2 missing

`maybe line 2` names the first wrong line that's one slip from the label. A slip is one byte changed, dropped or added, or two neighbors swapped. It's only a hint, and the label stays missing.

`reconcile` takes `--heading` too, and has the same exit codes. It refuses a list that has a bad or repeated label, and names the line. NOTES.md has the finer rules of all three commands.

## The labels

A label is a serial number of ten digits, and then two check digits. For each check digit, multiply the ten digits by their weights, add them up, and take the remainder after dividing by 11.

| Position | 1 | 2 | 3 | 4 | 5 | 6 | 7 | 8 | 9 | 10 |
|-|-|-|-|-|-|-|-|-|-|-|
| Weight for the first check digit | 1 | 2 | 3 | 4 | 5 | 6 | 7 | 8 | 9 | 10 |
| Weight for the second | 1 | 4 | 9 | 5 | 3 | 3 | 5 | 9 | 4 | 1 |

The sums for 4006381333 are 179 and 114, which leave 3 and 4, so its label is 400638133334. If either remainder is 10, the shop skips that serial number.

## Speed

`check` tests 16 labels at once with vector instructions, on up to eight cores. On a four-core Xeon, five million labels take it about 10 ms and 3 MB if one in fifty is wrong. Reconciling them with a list of five million takes about 4 s and 420 MB, or 20 s and 600 MB if every line is wrong.

## Limits

Some mistakes can get through:
- Three or more wrong digits in one label can cancel out.
- A repeated label passes `check`, and so does `000000000000`.
- `check` can't tell that a file was cut short at a line's end, so look at the number of lines in the summary.
- A list that was cut short before the run is taken as whole.
- `reconcile` can't tell that a stocktake is a copy of the list, or was piped from it, so that can look like a perfect count.
- If two lists were joined with no line ending between them, the second one's first label can pass as part of a place, and is never reported missing.
- If you give a heading option by mistake, a first label that's more than one slip wrong, such as `4006381333`, can be skipped.
- A change to a file during the run is missed if it keeps the file's size and modification time. The report may then mix the two versions.

Some files need care:
- A spreadsheet may drop a label's leading zeros, unless the column is formatted as text.
- A cell with a line break takes more than one line, so later numbers are the file's lines and not the sheet's rows.
- A heading that looks like a label, such as `202701061649`, isn't skipped until you reword it.
- Unicode direction marks in a place are printed as they are, and can reorder a line on screen.
- A large sample can repeat labels, so it isn't a stock list as it stands.

Some things depend on the system:
- If the system refuses a thread, `check` stops with 102 and no summary. `STET_CORES=1` avoids that.
- The program won't write into a file that it's reading, but it goes ahead if the system can't say where standard output or standard error goes. Nor can it see the file behind a pipe, as in `cat f | stocktake check >> f`. After `check f > f`, the shell has already emptied the file.
- Two kinds of message go to standard error even if that's an input: one about a wrong command line, and the language runtime's own, if the program crashes or is refused memory or a thread.

## What's proved, and what's only tested

`stet prove` checks the proofs, and `stet test --scripts` runs the tests. The proofs suppose that no file changes during the run.

These are proved of `check`, for the text that it read:
- Its report and counts are exactly those of checking one line at a time (src/rules.stet).
- A label with one or two wrong digits is always listed under its own line number, and a good label never is.
- It exits with 0 only if there was at least one label, and every line but the heading was good.

These are proved of a `reconcile` that gets as far as its summary:
- It prints exactly the report that src/stock_rules.stet describes, on every line of both files.
- Every listed label is either found on exactly one line or reported missing exactly once.
- It exits with 0 exactly when every listed label was typed once, and nothing else was but the heading.
- It calls a line mistyped or malformed exactly when `check` does.

These are proved of both:
- Only a file's first line is ever skipped, and never a stocktake line that's a label or one slip from one.
- If reading an input or writing the report fails, there's no summary, and the exit code is neither 0 nor 1.

These are only tested:
- The command line is understood, the right files are opened, and each heading option applies to its own file.
- `check` reads all of a file that's over 512 KB, in order, and the report that it works out reaches standard output.
- A file that changes during the run is noticed, and so is one that's also the output, standard error or the other input.
- The summaries and refusals say the right things, and each failure gets the right exit code.
- An empty list is refused, and a failed read gives no `missing` lines.
- A sample has just the errors in its key.
- The built program takes only seconds, and its vector instructions give the same reports as a build without them. Only x86-64 processors have been tried.

It isn't proved that the program never crashes. Its memory was measured by hand.

# stocktake

Finds the mistyped labels in a warehouse stocktake, and lists the lines to go back and read again.

Build it with `stet build -o tmp/stocktake`, and then:

    $ printf '400638133334\n400683133334\n4006381333\n40O638133334\n' | tmp/stocktake check
    line 2: "400683133334" mistyped: the check digits don't match
    line 3: "4006381333" malformed: too short
    line 4: "40O638133334" malformed: stray character in column 3
    4 lines: 1 good, 1 mistyped, 2 malformed

`check` reads a file, or standard input, with one label on each line. The failures go to standard output, and the summary to standard error. It exits with 0 if every line is good, 1 if any isn't, and 3 if the report can't be written. It exits with 2, and prints no summary, if:
- the command line is wrong, or the input can't be read
- the input is empty: it has no bytes but a byte-order mark or a skipped heading
- standard output is the file that's being checked, by any name or link. The file keeps its bytes, though after `check f > f` the shell has already emptied it
- the file changes during the check

If standard error is the file that's being checked, by any name or link or on standard input, nothing is written to it. So `check f 2>> f` gives its usual report and exit code, but no summary or message.

`sample` makes up a file with errors planted in it. With `--key`, it lists those errors instead. `--seed N` gives another file.

    tmp/stocktake sample 5000000 --errors 100 > tmp/labels.txt
    tmp/stocktake sample 5000000 --errors 100 --key
    tmp/stocktake check tmp/labels.txt

## Reconciling with the stock list

`reconcile LIST [FILE]` also finds the labels that were skipped or typed twice, and says which shelf to go back to. It reads the stocktake as `check` does. LIST is a named file. Each of its lines is a label, and optionally a comma and its place, which is the rest of the line.

    $ printf '400638133334,A-12\n755361038567,B-03\n999658040070\n' > tmp/stock.txt
    $ printf '755361038567\n400683133334\n446342387940\n755361038567\nhello\n' | tmp/stocktake reconcile tmp/stock.txt
    line 2: "400683133334" mistyped: the check digits don't match
    line 3: "446342387940" unlisted: not on the stock list
    line 4: "755361038567" repeated: first on line 1
    line 5: "hello" malformed: stray character in column 1
    missing: "400638133334" at "A-12", maybe line 2
    missing: "999658040070"
    5 lines: 1 found, 1 repeated, 1 unlisted, 1 mistyped, 1 malformed; 3 listed, 2 missing

The stocktake's lines come in file order, and then the missing labels in the list's order. `maybe line 2` names the first mistyped or malformed line that's one slip from the label: one byte changed, dropped or added, or two neighbors swapped. **It's only a hint: the label stays missing,** and one line may be named for several labels.

A place is shown whole, with its UTF-8 characters as they are. Each byte of a quote, a backslash, a control character (below U+0020, or U+007F to U+009F) or anything that isn't valid UTF-8 is shown as `\xNN`.

It exits with 0 if there's nothing to report, and otherwise with 1. Failures have `check`'s messages and exit codes, and either file may be unreadable, change, or be standard output or standard error. A stocktake that's empty, or wasn't read to its end, gives no `missing` lines. It also exits with 2, and prints no report or summary, if:
- the list is empty, or has a line that has a lone CR, isn't a good label or repeats an earlier one. The message names the first such line, with the first of those reasons. A lone CR is one with no LF straight after it, as in a sheet that was saved with CR line endings
- the list and the stocktake are the same regular file, by any name or on standard input

## Headings

A file that's saved from a spreadsheet often begins with a heading, such as `Label,Place`. Either of these options may be given without the other:
- `--heading`, for `check` and `reconcile`, says that the stocktake begins with one. It works on standard input too.
- `--list-heading`, for `reconcile`, says that the stock list does.

The heading is the first line, after any byte-order mark. It may be blank, or have any words or length. It isn't reported, counted in the summary or named in a hint, but it's still line 1, so every line number is a row of your sheet:

    $ printf 'Label\n400638133334\n400683133334\n' | tmp/stocktake check --heading
    line 3: "400683133334" mistyped: the check digits don't match
    2 lines: 1 good, 1 mistyped, 0 malformed

Only that one line is skipped, and a file with nothing below it is refused as empty.

The option may be given by mistake, for a file that begins with a label. So **a first line of 11 to 13 bytes, at least 11 of them digits, is never a heading.** That covers a label, and anything that's one slip from one. In the list, it goes by the part before the first comma. Such a line is checked, counted, named in hints or refused just as it is without the option.

A first label that's typed worse than that, such as `4006381333`, is still skipped. A real heading of that shape, such as `202701061649`, needs rewording.

**Nor is a first line with a lone CR a heading,** however far along that is, since labels may follow it. As without the option, it's one malformed line in a stocktake, and is refused in a list.

## The labels

A label is a serial number of ten digits, and then two check digits. For each check digit, multiply the ten digits by their weights, add them up, and take the remainder after dividing by 11.

| Position | 1 | 2 | 3 | 4 | 5 | 6 | 7 | 8 | 9 | 10 |
|-|-|-|-|-|-|-|-|-|-|-|
| Weight for the first check digit | 1 | 2 | 3 | 4 | 5 | 6 | 7 | 8 | 9 | 10 |
| Weight for the second | 1 | 4 | 9 | 5 | 3 | 3 | 5 | 9 | 4 | 1 |

The sums for 4006381333 are 179 and 114, which leave 3 and 4, so its label is 400638133334. If either remainder is 10, that serial number has no label, and the shop skips it. That's about 17% of them. Three or more wrong digits can cancel out.

## Limits

- `check` has no expected count. An input that was already cut at a line's end can't be told from a shorter one, so look at the number of lines in the summary.
- A repeated label passes `check`, and so does `000000000000`, since their check digits match.
- A change during the check is noticed by the file's size and modification time. One that keeps both is missed, and may give a report on a mix of the two versions.
- The program asks /dev/stdout which file its output is. Where the system can't say, the check goes ahead. Nor can it see the file behind a pipe, as in `cat f | stocktake check >> f`.
- It asks /dev/stderr in the same way. Where the system can't say, or the command line is wrong, the summary or message is written as usual, even into the stocktake or the list. So is the language runtime's own message, if the program crashes or is refused memory or a thread.
- `reconcile` can't tell that a stocktake is a copy of the list, or was piped from it, so that can still look like a perfect count.
- Where two lists were joined with no line ending between them, the second one's first label can pass as part of a place, and is then never reported missing.

## Speed

src/batch.stet lays 16 labels side by side, and adds up their sums together with vector instructions, using AVX-512 if the processor has it. A large file is cut into parts, which up to eight cores read and check at once, and the report is still written in file order. `STET_CORES=1` keeps it to one core. A pipe is checked on one core, as it arrives.

These times are for `check` on five million labels in a cached file, with the report written to a new file, on a four-core Xeon with AVX-512. More than half of the usual time is the system's, for reading and writing.

| Input | Time | Peak memory |
|-|-|-|
| One line in fifty is wrong, with LF or CR LF, and with or without a heading | 7 to 9 ms | 3 MB |
| The same, on one core | 22 ms | 2 MB |
| Every line is wrong | 0.15 s | 25 MB |

Memory doesn't grow with the file or with a line's length, but it does with the number of cores and the share of lines that fail. The most seen on four cores is 55 MB, for a file of nothing but blank lines.

`reconcile` reads one line at a time, on one core. Five million lines against a list of five million in another order take 4 s and 420 MB if one in fifty is wrong, or 20 s and 600 MB if every line is one slip from its label. It keeps at most a place, a line number and a hint for each listed label, and none of the stocktake's lines.

## What's proved, and what's tested

For both `check` and `reconcile`, these are only tested:
- That the command line is understood, the right files are opened, a missing one is refused, and usable ones aren't.
- That a change to a file is noticed, and that the message says so. The proofs suppose that no file changes.
- That a file is refused if it's also standard output, or is both the list and the stocktake (test/own_output.sh and test/reconcile_files.sh). It's proved that comparisons are made before any of the report is written, but not that they're of the right files or give the right answer.
- That standard error is compared with the right files, and that the answer is right (test/own_errors.sh). It's proved that no summary or message is written unless that comparison said no, or the command line was wrong.
- That the summary shows each count in its place.

### check and sample

src/rules.stet says what the report on a text has to be, if it's checked one line at a time.

Proved:
- **The report matches a check of one line at a time, byte for byte,** for the text that was read: the same lines, in order, with the same numbers, quoted text and reasons. The three counts that go into the summary are right too, so every line but a skipped heading is counted exactly once. That holds however the text is cut into parts, and covers the vector code with and without AVX-512.
- **A line passes exactly when it's twelve digits that follow the rule in "The labels",** and is called malformed exactly when it isn't twelve digits.
- **A label with one or two wrong characters never passes,** which covers any swapped pair. Wherever it is in a file, a label with one or two wrong digits is listed under its own line's number, a good label never is, and no line hides those after it (src/proofs/promises.stet).
- **`--heading` only stops the report from calling line 1 malformed.** That's the one exception to the two points above: a label there with two stray characters, or one that's two bytes short, can go unreported. The rest of the report stays, with the same line numbers. Without the option, no line is skipped.
- **A line that's a label, or one slip from one, is never skipped,** and nor is a line with a lone CR.
- A quoted line has only printable ASCII.
- If the check of a pipe, or of a file of up to 512 KB, gets as far as its summary, it has covered every byte but a byte-order mark. For a larger file, that's proved of each part by itself.
- Once the report is written, `check` exits with 0 if it checked at least one label and every line was good, with 2 if there were no lines, and otherwise with 1. A skipped heading isn't one of those lines. If a read or a write of the report failed, it exits with neither 0 nor 1, and prints no summary.
- No text can crash or hang the search for failures within a part. That doesn't cover reading the parts, joining them or writing the report.
- The step that gives a sample's serial number its check digits only accepts a good label.

These proofs stop in three places, which are only tested:
- **That a large file's parts cover all of it, and are reported in order** (`check_on_cores` in src/input.stet, and the size that it's given). Generated files are cut at generated places and compared with a plain version (src/plain.tests), and simulations reorder the cores and fail the disk.
- **That the proved bytes are the ones that reach standard output.** The proof ends at `Listing.flush` in src/report.stet, which hands them to `print` in src/input.stet.
- **The machine code.** test/vectors.sh makes an optimized build, and compares its AVX-512, AVX2 and SSE copies with a build that has no vector instructions. It can only run those that the processor has, and needs gdb on x86-64 Linux for any but the newest. No other kind of processor has been tried.

These are only tested too:
- Which of 2, 3 and 141 a failure exits with.
- That a sample has just the errors in its key, and that its other lines are good labels.
- That runs of labels go through the vector code, and the time for five million.

Outside that search within a part, overflows and indexes are checked at run time, so a slip there would stop the program.

### reconcile

src/stock_rules.stet says what the report has to be. These are proved of a run that gets as far as its summary. A skipped heading doesn't count as a line in them.
- **What's printed is that report, byte for byte,** on every line of both files. That covers its order, numbers, places and hints, however long a line is and however the reads cut it.
- **Every listed label is either found on exactly one line or reported missing exactly once,** and a hint never makes it found (src/proofs/stock_promises.stet).
- **It exits with 0 exactly when every listed label was typed once, and nothing else was,** and otherwise with 1.
- **A line is called mistyped or malformed exactly when `check` calls it so,** in the same words.
- **Only a file's first line is ever skipped,** and never if it has a lone CR, or has the shape in "Headings". Told that a stocktake has a heading, it skips just what `check` does.
- The list had only good labels, each of them once, and no lone CR.
- A place is shown whole, with just the escapes that are given above, so it can't close its quotes or start a line.
- The counts of found, repeated, unlisted, mistyped and malformed lines are right, and so is the number of listed labels.

These are proved of a run that stops early:
- An empty stocktake gives no report or summary, and exits with 2.
- If reading a file or writing the report fails, there's no summary, and the exit code is neither 0 nor 1.
- The line numbers that are worked out for a list's refusal count the heading and every line that was accepted.

These are only tested:
- That a file's heading is skipped only when you give that file's option, and is skipped when you do.
- The number of missing labels in the summary. The `missing` lines themselves are proved.
- That an empty list is refused, and the words and line numbers of each refusal as it's printed.
- That a failed read gives no `missing` line.
- The time for five million (test/reconcile_large.sh). Memory was measured by hand.

# stocktake

Finds the mistyped labels in a warehouse stocktake, and lists the lines to go back and read again.

Build it with `stet build -o tmp/stocktake`, and then:

    $ printf '400638133334\n400683133334\n4006381333\n40O638133334\n' | tmp/stocktake check
    line 2: "400683133334" mistyped: the check digits don't match
    line 3: "4006381333" malformed: too short
    line 4: "40O638133334" malformed: stray character in column 3
    4 lines: 1 good, 1 mistyped, 2 malformed

`check` reads a file, or standard input, with one label on each line. The failures go to standard output, and the summary to standard error. It exits with 0 if every line is good, 1 if any isn't, 2 if the input can't be read or the command line is wrong, and 3 if the report can't be written.

`sample` makes up a file with errors planted in it. With `--key`, it lists those errors instead. `--seed N` gives another file.

    tmp/stocktake sample 5000000 --errors 100 > tmp/labels.txt
    tmp/stocktake sample 5000000 --errors 100 --key
    tmp/stocktake check tmp/labels.txt

## The labels

A label is a serial number of ten digits, and then two check digits. For each check digit, multiply the ten digits by their weights, add them up, and take the remainder after dividing by 11.

| Position | 1 | 2 | 3 | 4 | 5 | 6 | 7 | 8 | 9 | 10 |
|-|-|-|-|-|-|-|-|-|-|-|
| Weight for the first check digit | 1 | 2 | 3 | 4 | 5 | 6 | 7 | 8 | 9 | 10 |
| Weight for the second | 1 | 4 | 9 | 5 | 3 | 3 | 5 | 9 | 4 | 1 |

The sums for 4006381333 are 179 and 114, which leave 3 and 4, so its label is 400638133334. If either remainder is 10, that serial number has no label. Three or more wrong digits can cancel out.

## Speed

src/batch.stet lays 16 labels side by side, and adds up their sums together with vector instructions, using AVX-512 if the processor has it. A large file is cut into parts, which up to eight cores read and check at once, and the report is still written in file order. `STET_CORES=1` keeps it to one core. A pipe is checked on one core, as it arrives.

These times are for five million labels in a cached file, with the report written to a new file, on a four-core Xeon with AVX-512. More than half of the usual time is the system's, for reading and writing.

| Input | Time | Peak memory |
|-|-|-|
| One line in fifty is wrong, with LF or CR LF | 7 to 9 ms | 3 MB |
| The same, on one core | 22 ms | 2 MB |
| Every line is wrong | 0.15 s | 25 MB |

Memory doesn't grow with the file or with a line's length, but it does with the number of cores and the share of lines that fail. The most seen on four cores is 55 MB, for a file of nothing but blank lines.

## What's proved, and what's tested

Proved, of the check of one line by itself (src/label.stet):
- It passes a line exactly when that's twelve digits that follow the rule above.
- It calls a line malformed exactly when that isn't twelve digits.
- It never passes a label that has one or two of its characters wrong, which covers any swapped pair.

It's also proved that filling in a sample's check digits succeeds exactly when it leaves a good label.

Three steps of the vector code are proved, with and without AVX-512: each byte goes to the right lane, the totals are the exact sums of the digits times the weights in its table, and its test for a multiple of 11 is right. That table, and putting the steps together, are only tested.

Only tested:
- That the vector code gives the same verdicts as the check of one line. Most lines are passed or failed by the vector code alone, so the command's promises to catch a wrong digit, and never to report a good label, rest on these tests too. They try a change in every lane and column, every stray byte, and generated files.
- Splitting the file into lines, and the report's order, line numbers and reasons. They're compared with a plain version (src/plain.tests), with the file cut into parts and pieces at generated places.
- That the cores' parts are reported in order, and that a failed read or write, or a file that gets shorter, never passes as a whole report.
- That a sample has just the errors in its key, the exit codes, and the time for five million labels.

# stocktake

Finds the mistyped labels in a warehouse stocktake, and lists the lines to go back and read again.

Build it with `stet build -o tmp/stocktake`, and then:

    $ printf '400638133334\n400683133334\n4006381333\n40O638133334\n' | tmp/stocktake check
    line 2: "400683133334" mistyped: the check digits don't match
    line 3: "4006381333" malformed: too short
    line 4: "40O638133334" malformed: stray character in column 3
    4 lines: 1 good, 1 mistyped, 2 malformed

`check` reads a file, or standard input, with one label on each line. The failures go to standard output, and the summary to standard error. It exits with 0 if every line is good, 1 if any isn't, 2 if the input can't be read or the command line is wrong, and 3 if the report can't be written.

`sample` makes up a file with errors planted in it. With `--key`, it lists those errors instead. `--seed N` gives another file.

    tmp/stocktake sample 5000000 --errors 100 > tmp/labels.txt
    tmp/stocktake sample 5000000 --errors 100 --key
    tmp/stocktake check tmp/labels.txt

## The labels

A label is a serial number of ten digits, and then two check digits. For each check digit, multiply the ten digits by their weights, add them up, and take the remainder after dividing by 11.

| Position | 1 | 2 | 3 | 4 | 5 | 6 | 7 | 8 | 9 | 10 |
|-|-|-|-|-|-|-|-|-|-|-|
| Weight for the first check digit | 1 | 2 | 3 | 4 | 5 | 6 | 7 | 8 | 9 | 10 |
| Weight for the second | 1 | 4 | 9 | 5 | 3 | 3 | 5 | 9 | 4 | 1 |

The sums for 4006381333 are 179 and 114, which leave 3 and 4, so its label is 400638133334. If either remainder is 10, that serial number has no label. Three or more wrong digits can cancel out.

## Speed

src/batch.stet lays 32 labels side by side, and adds up their sums together with vector instructions. A line that doesn't pass there is checked by itself. On an AMD EPYC with AVX2, five million labels take about 0.01 s from a cached file, or 0.4 s if every one is wrong. Memory doesn't grow with the file or with a line's length.

## What's proved, and what's tested

Proved, of the check of one line by itself (src/label.stet):
- It passes a line exactly when that's twelve digits that follow the rule above.
- It calls a line malformed exactly when that isn't twelve digits.
- It never passes a label that has one or two of its characters wrong, which covers any swapped pair.

It's also proved that filling in a sample's check digits succeeds exactly when it leaves a good label, and that the vector code's test for a multiple of 11 is right.

Only tested:
- That the vector code passes the same labels as the check of one line. Most labels are passed by the vector code alone, so the command's promise to catch a wrong digit rests on these tests too. They try a change in every lane and column, every stray byte, and generated files.
- Splitting the file into lines, and the report's order, line numbers and reasons. They're compared with a plain version (src/plain.tests), with the file cut into pieces at generated places.
- That a sample has just the errors in its key, the exit codes, and the time for five million labels.

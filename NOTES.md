# Notes

## Open questions
None.

## Rules that must always hold
1. A label with one wrong digit is always caught. So is one with two, which covers a swapped pair.
2. I'm never sent back to a label that I typed correctly.
3. The failures are exactly those that checking one label at a time would find, in file order and with the right line numbers.
4. A line of the wrong length, or with a stray character, is reported as malformed, and the lines after it are still checked.
5. A file that wasn't read to its end, or a report that was lost, never looks like a clean stocktake.
6. Five million labels take seconds at most.
7. `check` exits with 0 only if it checked at least one label, and every line was good.
8. The report is never written into the file that I'm checking.

## Other rules
- Lines end in LF or CR LF, and the last needs no ending. A CR anywhere else is part of the line.
- Nothing is trimmed or skipped: a blank line is malformed, and so is a label with a space beside it. A UTF-8 byte-order mark at the start of the file is the one exception.
- A malformed line gets one reason. That's the first stray character among its first 12 bytes if there is one, and otherwise its length.
- The report shows a line's first 32 bytes, followed by `...` if there are more. Quotes, backslashes and bytes that aren't printable ASCII are shown as `\xNN`.
- The report doesn't give the check digits that would match, since the mistake may be anywhere in the label, and copying them in would hide it.
- If reading fails partway, the failures that have been printed stay, and there's no summary. A file that's saved, cut short or added to during the check, even while the report waits in a pager, counts as a failed read. The message is "it has changed since it was read", and nothing that was read after the change is reported. One that's renamed, removed or replaced by a rename is still checked as it was.
- A closed output pipe, as with `| head`, ends the program quietly with 141.
- A sample has exactly `--errors` bad lines, each with one mistake: a wrong, dropped or doubled digit, two neighbors swapped, or a stray character. Its true labels depend only on the seed, which is 1 by default.

# Notes

## Rules that must always hold
Each holds within the limits in README.md.

1. A label with one wrong digit is always caught. So is one with two, which covers a swapped pair.
2. I'm never sent back to a label that I typed correctly.
3. The failures are exactly those that checking one label at a time would find, in file order. A line of the wrong length, or with a stray character, is reported as malformed unless it's the heading, and the lines after it are still checked.
4. Every line number that I'm given is that line's row in my sheet, so a heading is line 1.
5. A stocktake line that's a label, or one slip from one, is never skipped.
6. Both commands skip the same lines of a stocktake, and call the same ones mistyped or malformed.
7. Every listed label is either found on exactly one line or reported missing exactly once, never both. A hint never makes a label found.
8. Exiting with 0 means that at least one label was checked, and every line but the heading was good. For `reconcile`, it also means that I typed every listed label exactly once, and no other.
9. A file that wasn't read to its end, or a report that was lost, never looks like a clean stocktake.
10. No report, summary or message is written into the stocktake or the stock list.
11. Five million labels take seconds at most, and no longer with a heading than without. So does reconciling them, in any order and with one in fifty wrong, with a list of five million. Memory may grow with the list, but not with the stocktake.

## Other rules

### Lines and headings
- Lines end in LF or CR LF, and the last needs no ending. A CR anywhere else is a lone CR. In a stocktake it's part of the line, and in a list it's refused.
- Nothing in either file is trimmed or skipped, but for a UTF-8 byte-order mark at its start and the one heading that its option skips. So a blank line, or a label with a space beside it, is malformed in a stocktake and "not a good label" in a list. A place of one space is a place.
- A heading is the first line, after any byte-order mark. It may be blank, or have any words or length. It isn't reported, counted in the summary or named in a hint.
- A first line is never a heading if it has a lone CR, however far along, or if it looks like a label: 11 to 13 bytes, at least 11 of them digits. In a list, that shape goes by the part before the first comma. Such a line is treated just as it is without the option.

### Reports
- A malformed line gets one reason. That's the first stray character among its first 12 bytes if there is one, and otherwise its length.
- The report shows a stocktake line's first 32 bytes, followed by `...` if there are more. Quotes, backslashes and bytes that aren't printable ASCII are shown as `\xNN`.
- A place is the rest of its line, and is shown whole, with its UTF-8 characters as they are. Each byte of a quote, a backslash, a control character (below U+0020, or U+007F to U+009F) or anything that isn't valid UTF-8 is shown as `\xNN`.
- The report doesn't give the check digits that would match, since the mistake may be anywhere in the label, and copying them in would hide it.
- `reconcile` reports the stocktake's lines in file order, and then the missing labels in the list's order. One line may be the hint for several labels.
- A stocktake that comes through a pipe is checked as it arrives.
- A sample has exactly `--errors` bad lines, each with one mistake: a wrong, dropped or doubled digit, two neighbors swapped, or a stray character. Its true labels depend only on the seed, which is 1 by default.

### Refusals and failures
- A run that's refused, or fails, prints no summary. A stocktake that's empty, or wasn't read to its end, gives no `missing` lines.
- A file is empty if it has nothing but a byte-order mark or a skipped heading.
- A list has to be a named file. It's refused at its first line that has a lone CR, isn't a good label or repeats an earlier one, with the first of those reasons.
- An input is refused if it's the same regular file as standard output or the other input, by any name or link, or on standard input.
- If `reconcile` has several reasons to refuse, it gives the first of these: a file can't be opened (the list first), either is the output, they're the same file, the list is unreadable, bad or empty, and the stocktake is unreadable or empty.
- If standard error is an input, the report and the exit code are as usual, but there's no summary or message. It's compared with the inputs once, before they're opened, so a file that's renamed after that still isn't written to.
- If reading fails partway, the failures that have been printed stay. A file that's saved, cut short or added to during the check, even while the report waits in a pager, counts as a failed read. The message is "it has changed since it was read", and nothing that was read after the change is reported. One that's renamed, removed or replaced by a rename is still checked as it was.
- `reconcile` watches each file for changes from its first read until the stocktake's last line has been reported, so a list that's saved after it was read still counts as a failed read. Once the `missing` lines have begun, a change is ignored, and the report is finished for the files as they were.
- A closed output pipe, as with `| head`, ends the program quietly with 141.

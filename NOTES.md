# Notes

## Open questions
- SPEC.md leaves the modulus to the builder. It's 11, which catches any two wrong digits as well as any one. The price is that about 17% of serial numbers would need a check digit of 10, so they have no label. If the shop has to label every serial number, it needs a weaker scheme.

## Rules that must always hold
1. A label with one wrong digit is always caught. So is one with two, which covers a swapped pair.
2. I'm never sent back to a label that I typed correctly.
3. The failures are exactly those that checking one label at a time would find, in file order and with the right line numbers.
4. A line of the wrong length, or with a stray character, is reported as malformed, and the lines after it are still checked.
5. A file that wasn't read to its end, or a report that was lost, never looks like a clean stocktake.
6. Five million labels take seconds at most.

# Notes

## Rules that must always hold
1. A line belongs under the nearest earlier line with a lower level number.
2. When a line doesn't apply to my serial number, nothing beneath it does either.
3. A paper grouping is never shown as a part or a place. What's in it still counts, multiplied by the grouping's quantity.
4. Quantities multiply and total exactly, and every total is for exactly one instrument. Nothing is rounded, however small or large.
5. A part that only moved is never something to buy. In an order, no QUANTITY exceeds its part's NET. With `--under`, the rule covers a part that moved into PART, and what came in with its subassembly, whatever the rest of the unit gains. README.md gives the one limit, for loose parts that several subassemblies gain.
6. Every part that differs is listed once, and no other part is. With `--under`, that's every part that differs beneath PART.
7. A list that can't be understood is refused, with the line at fault. I never get a comparison of only some of it, even if two stray quotes join its rows. README.md gives the limits, for more than two stray quotes and for joined rows with the wrong number of cells.
8. A list is never refused because ignored columns share a name.
9. The first unit's parts, with what I buy, what arrives inside it and what I build, always cover all that the second unit needs.
10. I never buy or build what already arrives inside something else: no QUANTITY could be smaller without leaving me short.
11. Saving my list with LF or with CRLF never changes a comparison or an order.

## Other rules
These are the rules that neither SPEC.md nor README.md gives.

### Reading a list
- Part numbers and units of measure ignore what can't be seen: spaces around them, invisible characters, the kind of space, a no-break hyphen, and how an accent is encoded.
- Units of measure ignore case, and are never converted.
- A part's description is the first that isn't blank or invisible.
- Two lines for one part add up, even if their ranges overlap, as when one screw is used at two positions.
- A level can be at most one deeper than the line before it.
- Below level 0, a quantity of 0 leaves out the part and all that's beneath it, and a blank, negative or "as required" quantity is refused.
- Blank rows are skipped, even above the header, and however many cells they have. Any other row must have as many cells as the header.

### Serial numbers
- Serial numbers compare as numbers, so 9 is before 10, and 042 is 42.
- All those in a list, and the two that are typed, must have the same prefix. A CRLF inside a list's prefix is read as an LF.
- A serial number for which the list has no parts is refused, since otherwise every part would look new. The instrument's own line, at level 0, doesn't count as a part.

### Refusals
- A mistake refuses the list even if it's on a line that neither unit uses. Only the first mistake is reported.
- A refused list or serial number is reported before a PART that neither unit has, or lines that disagree in an order.
- A row of several lines is refused at the line where it begins, except that a CR with no LF outside quotes, or text that isn't UTF-8, is refused at its own line. If stray quotes may have joined a row that's valid CSV, that's reported before any other mistake in it.
- If a mistake in a row's quotes comes to light on a later line, the message names that line too. For a quote that's never closed, that's the line where it opens.

### Comparisons
- When a subassembly moves, only the subassembly is listed, since its parts keep their place. When it's replaced by one with another part number, the parts that both have count as moved.
- A part that both moves and changes in number is listed as `changed`, with how much of it moved.
- Being a paper grouping belongs to a line, so one part can be on paper in one unit and real in another. It's then added or removed, and its parts have moved.
- Within each kind of change, parts are sorted by the bytes of their part numbers.
- A quantity is printed as a decimal if that's exact, and otherwise as a fraction in lowest terms.

### One subassembly
- `--under` matches PART as it does any part number. A line doesn't count as PART if its range or a quantity of 0 leaves it out of both units.
- A copy of PART that's inside another copy is beneath PART, and what's inside both counts once.
- PART can be the instrument's own line, at level 0, if that line is real. Everything else is beneath it.
- A part is `added` only if all of its AFTER is something to buy, and one that has all moved out is `removed`.

### Orders
- Contents are compared by their totals alone. Two lines agree even if what's beneath them is ordered, split or nested differently.
- A line that isn't in the second unit, because of its range or a quantity of 0, has no say in an order. A subassembly with only such lines beneath it has no contents, so it's bought.
- If a line differs from its part's first in both contents and mark, the refusal names the contents.
- `--csv` writes the table's cells, so a control character in a description, such as a tab, is a replacement mark.

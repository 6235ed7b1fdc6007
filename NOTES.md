# Notes

## Rules that must always hold
1. A row has as many whole icons as its value divided by the unit, rounded down, and a partial icon just when something is left over. Splitting rows into parts never changes their unit, their count of icons or their last cut.
2. Icons show amounts by area: a partial icon shows its fraction, and each part's ink in a row, counted in whole icons, is its number divided by the unit. Holes aren't ink, and ink where outlines overlap counts once. Outlines that meet edge to edge look like one shape, with the same ink.
3. Every unit is a round number, and its series' key says what it is. A series with a `unit:` line has the same unit as the one that it names.
4. The unit always lets the longest row fit: no icon leaves the page, or goes beyond its series' `lines`. If a row doesn't fit at a unit that its series takes, the chart is refused at the `unit:` line, and neither unit is raised.
5. All icons in a series are its own drawing at the same size, and none covers another, or any text.
6. In series that share a unit, a part's name has one color, unless the designer writes different ones. No two parts of a series have the same color.
7. A mistake in the chart file is reported, and never drawn as a wrong chart. No row's label holds `//`, or a colon that isn't straight after a digit.
8. `-o` never replaces a chart file.
9. A picture looks the same in a right-to-left page, and beside other pictures, as it does alone, unless the page's own styles change it or an identical one above it is hidden. The same chart always gives the same bytes.

## Other rules

### Lines and numbers
- A line ends at any of Unicode's line breaks, such as a lone CR or a word processor's soft return.
- A setting that's unknown, or given twice, is refused, though `outline`, `hole` and `part` may repeat. A line that starts with a setting's name and a colon is never a row, and its value may hold any colon or `//`.
- Rows may come before or after all of a series' outlines. A `hole:` or any other setting but `part:` may still follow the rows.
- A number can't be negative, and has at most 18 digits on each side of its point. A comma is accepted only between thousands, so `1,5` is refused and `1,500` is fifteen hundred.
- `width`, `size`, `block` and `lines` are whole numbers from 1 to 10,000.
- A `+` joins numbers only after a row's last `=`, so `65+ = 3` is a row in any series.

### Icons
- An icon's box is the bounds of its corners, so any padding in the original drawing is dropped. An outline with no ink of its own still counts.
- An outline that crosses itself is filled by the even-odd rule, so a five-line star has an empty middle.
- When several outlines are joined, edges within 1/5,000 of a pixel count as meeting, since corners are rounded. So a gap or a sliver of ink that thin is left out, unless the icon is nearly as thin. A wider gap is drawn, and may show as a line.
- A hole may touch its outline, but is refused if it reaches outside it or overlaps another of its holes. So is an icon with no ink. In both cases, an area under 1/10,000 of `size` squared counts as none. Whatever its area, a hole is refused if it reaches beyond the outlines' box by more than 1/100 of its longer side.

### Rows and keys
- Rows keep their order, and each shows its exact value under its label. There's no limit on the number of icons.
- A line holds whole blocks only. If not even one block fits, the chart is refused, and icons are never shrunk.
- The part that's cut from an icon is shown in pale gray, on a white page. A partial icon takes a whole place, however little ink it has.
- Labels wrap at about a fifth of the page. Text is measured as Helvetica or Arial, so a wider font, or wide letters such as Œ and Ю, can run a little over.
- The key's number is never broken across lines. Beside a very wide icon, it may run into the right margin.

### Shared units and parts
- `same as` is in small letters, with any spacing. A series with no heading can't be named. Series may share a heading that no `unit:` line names.
- Only parts' colors are shared between series. A series' own `color` stays in the palette for the parts of those that share its unit.
- A `color:` above a series' parts is reported at the first `part:`. A part that's left without a color is reported only once the whole file has been read, and its `unit:` lines are right.
- In a series with parts, the key's unit icons are dark gray (`#55524d`). Every part follows them, even one that's 0 in every row.
- A row's text of parts may wrap at any space, even between a name's colon and its number. Every name gets a colon, even one that ends in a colon already. If a name has to be broken, its last letter stays with the colon, though the two may run into the right margin.

### Saving
- `-o` looks at its file before the chart is read for mistakes. One that it can't read is kept, with exit 3.
- `-o` reads the start of a file as UTF-8, with ASCII's white space. So it keeps an SVG in UTF-16, and a file that has only white space.
- `-o /dev/stdout` and `-o /dev/stderr` add to that stream, even if it leads to a file that isn't an SVG.

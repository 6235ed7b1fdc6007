# Reviews

## 2027-01-07, at c604c61
**No bug found.**

Tried, on the built program:
- 2,700 random charts with parts, shared units, holes, overlaps, crossings and both fills. In the 1,999 that were drawn, the counts, the keys' halves and the shared units were right, and a separate measure of the SVG put each part's ink within a millionth of an icon. The rest were refused with exit 1.
- `unit:` with odd headings (punctuation, no-break spaces, combining accents, `=`, `//`), a named series of zeros, a row that just fits, and 18 digits on each side of the point. 6,000 narrow pages with long numbers gave no panic.
- Control characters and markup in text, odd coordinates, two charts joined, UTF-16, and the program piped into itself. One mixed chart was looked at in Chromium.
- `-o` through links, onto the chart by several routes, to a pipe, to devices and streams, and eight runs at once.
- 200,000 corners, 10,000 holes, 2,000 overlapping outlines, 100,000 rows, 20,000 series that name one, and a word of a million letters. The slowest, a scribble of 2,000 crossing edges, took 6 s.

### For the owner to decide
These look deliberate, but could hurt a user. The likeliest come first. The series use README.md's house, without its hole.

1. **A note or an unknown setting that ends in `= number` is drawn as a row.** Below `Hull = 20`, the line `source: survey, n = 412` becomes a row of 412, and the unit goes from 1 to 20, with exit 0. So do `Note: n = 412` and `Unit: 1 house = 100`. `Leeds = 3 // n = 412` is drawn as 412 too. NOTES.md says that an unknown setting is refused, but these can't be told from a label such as `Q1: Leeds`. Should a label be allowed a colon, or `//`?
2. **Series that share a unit can give the same part different colors.** If 2015 lists `Social` and then `Market`, and 2025 lists them the other way, Social is red in one and blue in the other. Each key is right, but a reader who compares the years by color is misled. Should a part keep its color across series?
3. **`-o` replaces any SVG or XML file without warning.** That includes the designer's own `house.svg`, and a `data.xml` of `<?xml version="1.0"?><data>…</data>`, which isn't a picture. Should it replace only its own pictures?
4. **A row that doesn't fit at a taken unit is refused,** which is NOTES.md's open question. The ticket's own numbers exit 1 if 2025 (2,340) names 2015 (1,400). Naming the largest series isn't always enough: 2,100 at `size: 48` is refused when it names 2,340 at the default size.
5. **A label in one series can change another's unit.** Let 2015 (`York = 1,400`) name 2025 (`Leeds = 2,340`), and both keys say 100. Rename York to `Kingston upon Hull and East Riding`, and both say 200, since all series share the labels' column. The picture is right, but README.md and NOTES.md say that the named series chooses "from its own rows alone".
6. **A thousands comma in an outline can draw another shape,** though rows accept one. The rectangle `0,0 1,200,0 1,200,800 0,800` is drawn as a thin triangle, with exit 0. README.md warns of this.
7. **Parts can look the same.** `#c33` and `#cc3334` pass together, as README.md warns. A part may also be `#55524d`, the gray of the key's unit.
8. **Wide letters can leave the page.** A title of `ЮЖ` 15 times ends at 835 pixels of 800 in Chromium. An ordinary title in Cyrillic capitals fitted.

# Reviews

## 2027-01-07, at c604c61
**No bug found.**

Tried, on the built program:
- 2,700 random charts with parts, shared units, holes, overlaps, crossings and both fills. In the 1,999 that were drawn, the counts, the keys' halves and the shared units were right, and a separate measure of the SVG put each part's ink within a millionth of an icon. The rest were refused with exit 1.
- `unit:` with odd headings (punctuation, no-break spaces, combining accents, `=`, `//`), a named series of zeros, a row that just fits, and 18 digits on each side of the point. 6,000 narrow pages with long numbers gave no panic.
- Control characters and markup in text, odd coordinates, two charts joined, UTF-16, and the program piped into itself. One mixed chart was looked at in Chromium.
- `-o` through links, onto the chart by several routes, to a pipe, to devices and streams, and eight runs at once.
- 200,000 corners, 10,000 holes, 2,000 overlapping outlines, 100,000 rows, 20,000 series that name one, and a word of a million letters. The slowest, a scribble of 2,000 crossing edges, took 6 s.

### For the owner to decide
These look deliberate, but could hurt a user. The likeliest come first. The series use README.md's house, without its hole.

1. **A note or an unknown setting that ends in `= number` is drawn as a row.** Below `Hull = 20`, the line `source: survey, n = 412` becomes a row of 412, and the unit goes from 1 to 20, with exit 0. So do `Note: n = 412` and `Unit: 1 house = 100`. `Leeds = 3 // n = 412` is drawn as 412 too. NOTES.md says that an unknown setting is refused, but these can't be told from a label such as `Q1: Leeds`. Should a label be allowed a colon, or `//`?
2. **Series that share a unit can give the same part different colors.** If 2015 lists `Social` and then `Market`, and 2025 lists them the other way, Social is red in one and blue in the other. Each key is right, but a reader who compares the years by color is misled. Should a part keep its color across series?
3. **`-o` replaces any SVG or XML file without warning.** That includes the designer's own `house.svg`, and a `data.xml` of `<?xml version="1.0"?><data>…</data>`, which isn't a picture. Should it replace only its own pictures?
4. **A row that doesn't fit at a taken unit is refused,** which is NOTES.md's open question. The ticket's own numbers exit 1 if 2025 (2,340) names 2015 (1,400). Naming the largest series isn't always enough: 2,100 at `size: 48` is refused when it names 2,340 at the default size.
5. **A label in one series can change another's unit.** Let 2015 (`York = 1,400`) name 2025 (`Leeds = 2,340`), and both keys say 100. Rename York to `Kingston upon Hull and East Riding`, and both say 200, since all series share the labels' column. The picture is right, but README.md and NOTES.md say that the named series chooses "from its own rows alone".
6. **A thousands comma in an outline can draw another shape,** though rows accept one. The rectangle `0,0 1,200,0 1,200,800 0,800` is drawn as a thin triangle, with exit 0. README.md warns of this.
7. **Parts can look the same.** `#c33` and `#cc3334` pass together, as README.md warns. A part may also be `#55524d`, the gray of the key's unit.
8. **Wide letters can leave the page.** A title of `ЮЖ` 15 times ends at 835 pixels of 800 in Chromium. An ordinary title in Cyrillic capitals fitted.

## 2027-01-07, at ada8edf
**One bug found.** This review looked where the one above didn't.

### Bug: a picture that's pasted into a right-to-left web page loses its text
Draw this chart, paste the SVG after `<!doctype html><html dir="rtl">`, as on a Hebrew or Arabic site, and open that page in Chromium.

    title: Homes built
    series: New homes
    counts: homes
    outline: 50,0 100,46 88,46 88,96 12,96 12,46 0,46
    Leeds = 112,340
    York = 64,300

- **The right answer:** the picture looks as it does alone. README.md says that pictures can be pasted into a web page, and NOTES.md's rule 5 says that no icon covers any text.
- **What happened:** every text runs leftward from where it should start, and is cut off at the picture's edge. The title reads "uilt", and Leeds's 112,340 reads ".2,340". The key's words lie on top of its icons, as "homes 2,500 =". The icons are right, and so is the same file in an `<img>` on that page.

### Also tried, on the built program
- 6,000 icons on a small grid, so full of ties: shared edges, repeated outlines, spikes, `-0`, and scales from 1e-9 to 1e200. In the 4,391 that were drawn, exact arithmetic put every cut within a thousandth of its share, even for shares 1e-18 from 0 or 1. The rest were refused for a stray hole or too little ink.
- 3,000 random charts with emoji, Hebrew, Arabic, Japanese, markup and odd spaces. The 2,843 that fitted kept all their text, in order. They gave the same bytes as at fd29590, and those without parts did at 2ba9d77 too, and at 8114364 apart from their ids (rule 9).
- That charts get different ids when they differ only in an 18th digit, a hole, `fill` or the order of a row's numbers.
- Standard input that's a terminal, partly read, closed or non-blocking, and a chart cut short at every character.
- Odd and 253-byte file names, a full standard output, and 40 runs of `-o` that were sent SIGINT or SIGKILL, which left no torn or stray file.
- 3,000 overlapping leaves, 200 hatched strokes, and 3,000 split rows of a 50,000-corner icon. Each took under 2 s.

### For the owner to decide
The eight points above still stand. These are new, and the likeliest come first.

1. **A part whose name ends in a digit runs into its number.** With parts `1`, `2` and `Under 5`, the row `630 + 250 + 168` has the text "1 630 · 2 250 · Under 5 168", which reads as thousands. Should a colon stand between a name and its number?
2. **A color that passes can still hide the cut.** With `#e3e1cf`, a partial icon looks whole, and the key's half looks the same as its unit. An ordinary beige, `#e3dac9`, is little better. With `#ffffcf`, the part that's cut away is darker than the ink. Should the test be contrast with the pale gray?
3. **A hole vanishes if another outline covers it.** Give README.md's house `outline: 30,50 70,50 70,90 30,90` above its `hole:`, and the house is solid, with exit 0. A hole across two outlines, such as a roof and a wall, is refused. Should a hole cut through all of an icon's outlines?
4. **Outlines that meet edge to edge show a pale hairline** in Chromium. Try `12,46 88,46 88,96 12,96` and `50,0 100,46 0,46` at `size: 64`. In a bottle it could be taken for a level.
5. **Parts named in both directions of writing can be jumbled.** If the first has a Hebrew name and the second is `18-64 years`, the row's text shows the first part and its number between "18-64" and "years".
6. **README.md says a little too much in two places.** Corners are "as in SVG's `points`", but SVG's short forms `100-100` and `.5.5` are refused, with exit 1. Devices "are simply written to", but `-o /dev/zero` exits 3.

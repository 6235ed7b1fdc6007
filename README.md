# Rows of Little Figures

`figures` draws a pictogram chart. You give it numbers, and an icon as polygon outlines. It chooses a round value for one icon, wraps each row into blocks that are easy to count, cuts the last icon so that the right share of its ink remains, and writes an SVG with a key. A row can be split into colored parts, and series can share a unit.

    stet build -o tmp/figures
    tmp/figures examples/town.chart -o tmp/town.svg

With no chart file it reads standard input, and with no `-o` it prints. It exits with 1 for a mistake in the chart, whose line it names, with 2 for a bad option or an unreadable file, and with 3 if it can't save.

`-o` replaces an existing file only if it's empty, or begins with `<svg` or `<?xml` after any byte order mark and white space. Any other file, and the chart file itself, is left untouched, with exit 2. The file's name doesn't matter, and a link is judged by what it leads to. Devices and pipes are simply written to.

Any number of pictures can be pasted into one web page or SVG, since their ids include a hash of the chart. Two copies of the very same picture have the same ids, so don't hide the first with `display: none`, or the browser may leave the second's partial and divided icons uncut.

A pasted picture looks the same in a right-to-left page as it does alone. **A page's own styles can still change it:** its text inherits such things as `letter-spacing`, and a rule for `svg`, `text` or `*` can override its font, colors or direction. To keep a page's styles out, show the file with `<img>`.

## The chart file

    title: Homes built last year

    series: New homes
      counts: homes
      outline: 50,0 100,46 88,46 88,96 12,96 12,46 0,46
      hole: 40,56 60,56 60,80 40,80

      Northfield = 2,340
      Old Town = 430

A line is a `setting: value`, a row of the form `label = number`, or a comment that starts with `//`. Indentation doesn't matter. Numbers look like `1200`, `1,200` or `0.75`.

The last `=` ends a row's label, so `Women (n = 412) = 63` is a row. A label can't be just a setting's name: `size = 40` is refused, while `Size = 40` and `size of home = 3` are rows.

So that a note isn't drawn as a row, a label can never hold `//`, and can hold a colon only straight after a digit (0 to 9), as in `Q1: Leeds` or `10:30`. So `source: survey, n = 412` and `Leeds = 3 // n = 412` are refused. **Not every note is caught:** `Table 2: n = 412` is still a row, of 412. Put a note on a line of its own, after `//`.

| Above the first series | | Default |
|-|-|-|
| `title`, `note` | text at the top and the bottom | |
| `width` | the page's width in pixels. Its height follows from the chart | 800 |

| In a series | | Default |
|-|-|-|
| `series` | starts a series, and gives its heading | |
| `outline` | a polygon's corners, on one line, as in SVG's `points`: any scale, with y running down. Every comma or space separates two coordinates, so write a thousand as `1000`. An icon can have several, and they may overlap, but no row may stand between them | needed |
| `hole` | a hole in the outline above it | |
| `fill` | whether a partial icon fills toward the `right`, or `up` like a bottle | `right` |
| `counts`, `singular` | what the key calls the things, and just one of them | |
| `color` | `#rrggbb` or `#rgb`. If red, green and blue are all `d0` or more, it's refused as too pale to show a cut | from a palette |
| `part` | one of the parts that the rows are split into, as described below | |
| `size` | the icon's longer side in pixels | 32 |
| `block` | icons in a block | 5 |
| `lines` | the most lines that a row may take | 2 |
| `unit` | `same as` and another series' heading, to take that one's unit, as described below | its own |

An icon's outlines are joined into one shape in the SVG, so no line shows where they meet edge to edge, whichever way their corners run. An icon with just one outline is written as it was drawn, so a faint line may remain where that outline crosses or touches itself.

A series with no `unit:` line gets its own unit. It's the smallest of 1, 2 or 5 times a power of ten that lets the longest row fit, but never finer than the last decimal place in the series, so whole numbers get a unit of at least 1. For a smaller unit, allow more `lines`, a smaller `size` or more `width`.

## Sharing a unit

Left to themselves, these series would draw 1,400 homes as 28 houses, and 2,340 as only 24. With the `unit:` line, a house is 100 homes in both.

    series: 2015
      counts: homes
      unit: same as 2025
      outline: 50,0 100,46 88,46 88,96 12,96 12,46 0,46
      Leeds = 1,400

    series: 2025
      counts: homes
      outline: 50,0 100,46 88,46 88,96 12,96 12,46 0,46
      Leeds = 2,340

The series that's named may be above or below, and several may name it. Just one series may have that heading, and it can't have a `unit:` line of its own. Headings match if they have the same words, however they're spaced, and capitals count.

A series that takes a unit keeps its own icon, `color`, parts and key, which shows a half only if its own icons call for one. The unit may be finer than its last decimal place. examples/years.chart has more.

**Name the series with the largest numbers,** since it chooses the unit from its own rows alone. If a row doesn't fit on its `lines` at the unit that it takes, the chart is refused at the `unit:` line. Allow more `lines`, or move `unit:` to the other series.

## Splitting rows into parts

    series: New homes
      counts: homes
      outline: 50,0 100,46 88,46 88,96 12,96 12,46 0,46
      part: #1f6f8b Social
      part: Shared
      part: Market

      Leeds = 630 + 25 + 1,685
      York = 0 + 400 + 30

A series may have two or more `part:` lines above its rows, and then it can't have a `color:`. Each gives a name, after a color if it starts with `#`. In a series that shares no unit, a part with no color takes the first of the palette's five that no part of the series names or has taken, and is refused if none is left. A part's color can't be too pale, and no two parts of a series may have the same name or color, so `#c33` and `#CC3333` clash. **Colors that are merely alike pass,** so check by eye that a reader can tell them apart.

Each row has one number for each part, in order, joined by `+`. Its value is their exact sum, which can have at most 18 digits before its point. The row gets the unit, icons and last cut that its total would get alone. The parts color those icons in order, and an icon where they meet is divided by area, in the direction of `fill`. Small text under the icons gives the parts that aren't 0, as in "Under 5: 168 · 5 to 17: 630", and the key names every color. examples/parts.chart has more.

A series and all that take its unit color their parts together, from the top of the file down, so a name has one color in all of them unless you write different ones. Names match as headings do.
- A written color always stands.
- A part without one takes the first color that's written for its name in those series, above or below.
- Failing that, its name takes, in all of them, the first of the palette that none of their parts names or has taken.
- The first part that's left without a color is refused. That happens if the palette has run out, or if the part would take a color that its own series already has, written or taken.

## What's proved, and what's tested

The proofs cover every run that finishes. They don't rule out a crash, such as running out of memory.

Proved, for numbers other than an icon's coordinates (src/amounts.stet):
- A number is accepted just when it's well formed, and is read as its digits say. It's written with digits that say the same amount, commas between the thousands, and no spare zeros at the end.

Proved, for the layout of any series in the room beside the labels (src/units.stet, src/grid.stet, src/parts.stet and src/panels.stet). That room depends on the labels and values of every series in the chart, and measuring it is only tested.
- The unit lets every row fit.
- A series' own unit is the smallest round number that fits, but is never finer than the last decimal place of its rows' values. Whole values get at least 1. For a split row only the total counts, so `0.75 + 1.25` is whole.
- A row has its value divided by the unit, rounded down, in whole icons. One more stands for exactly what's left over, if anything is.
- Icons come in blocks of the size that was asked for, and a line holds as many blocks as fit.
- Every icon is within the width and the lines that the series has, and no two in a row touch.
- In a split row, each part's shares of the icons add up to exactly its number, and a part of 0 has none. The parts come in order, and together they make up all that each icon stands for. That a row's numbers add up to its value is checked as it's read.
- Splitting rows changes neither their unit, nor any icon's place in its row, nor how much it stands for.

Proved, for the page of any chart (src/page.stet and src/canvas.stet):
- A series that takes a unit has the same round unit as the series that it names. Finding the named series by its heading is only tested. That the named series has no `unit:` line is checked on every run.
- Each of a row's icons is drawn once, in order, at its place, with its parts' shares, and marked as its own series' icon. The only other icons are in the keys.
- No icon, text or dividing line leaves the page or covers another, and each row is below the one before. This is about their boxes. That the ink and the letters stay in those boxes is only tested, and the width of text is an estimate. That a key's number fits on the page is checked on every run.
- A key shows a whole icon and the unit. If the series has a partial or divided icon, it also shows half an icon and half the unit, unless that needs a 19th decimal place. A whole icon for each part follows, with its name.
- Each row that's drawn is given its label and its value. A row of 0 has no icons, and that it's still listed is only tested.
- Once a chart has been read, it's refused for just three reasons: a single block is too wide for the room beside the labels, a part's number other than 0 is too wide for that room, or a row doesn't fit at the unit that its series takes.

Proved, for the command (src/main.stet):
- The picture is saved or printed only after the whole chart has been drawn, and `-o` has been checked. Whether those checks recognize the chart file, and a file that isn't an SVG, is only tested.
- If a mistake is found in the chart, or saving fails, the command never exits with 0.

The page's proofs are about what is to be drawn, and where. They also show that each icon gets one SVG element at its place, which is a whole icon just when it stands for the unit. The rest of the way to the finished SVG is only tested.

Only tested:
- Measuring the ink, and finding the cut for a partial icon's share. These use floating point, and are compared with a separate scan of random drawings that have holes, overlaps and crossings.
- Joining an icon's outlines into one shape. Its ink is compared with the same scan, and test/browser.py checks in Chromium that a square in many pieces has the pixels of a whole one.
- Reading the chart file, including where its lines end, picking out each number, giving each part its color, matching a `unit:` line to a heading, and reporting its mistakes by line. The colors of parts in series that share a unit are compared with a plain model, on random charts.
- Scaling an icon to its size, and refusing a hole that lies outside its outline.
- Measuring and wrapping text, including that no row's value, part's number or key's number is broken across lines, that a part's colon stays with its name, and that the SVG names the font that was measured. So are the width of the labels' column, and the title, headings, note, the key's nouns and what the text of a row's parts says.
- Writing the SVG, including that each series' number leads to its own drawing, at one size and in its color, and each partial icon to its own cut. So is turning the parts' shares into colors and cuts. test/picture.py reads the SVG of random charts with several series, long text and narrow pages, and then of the same charts split into parts. It checks the icons, the counts, the blocks, the ink of each color, the text and the key, that splitting moves no last cut, and that nothing is covered or off the page. It does the same for series that share a unit, and checks that the other series' units and icons don't change.
- That a picture looks the same in a right-to-left page. test/browser.py compares the pixels in Chromium, and is skipped if that isn't installed.
- That different pictures share no id. The hash has 48 bits, so two could by chance, once in 280 trillion pairs.
- That `-o` replaces its file completely or not at all, under simulated crashes and disk failures.

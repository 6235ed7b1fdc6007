# Rows of Little Figures

`figures` draws pictogram charts, in which rows of houses, bottles or trees stand for quantities. It's for a designer who has some numbers and an icon, and wants a picture that a reader can count.

You write the numbers and the icon's outline in a text file. The program chooses a round value for one icon, which is called the unit, and wraps each row into blocks that are easy to count. It cuts the last icon so that the right share of its ink remains, and writes an SVG with a key.

## Your first chart

This is examples/homes.chart. It has one series, which is a group of rows that share an icon and a unit. The `outline` gives the corners of a house, and the `hole` is its window.

    title: Homes built last year

    series: New homes
      counts: homes
      outline: 50,0 100,46 88,46 88,96 12,96 12,46 0,46
      hole: 40,56 60,56 60,80 40,80

      Northfield = 2,340
      Old Town = 430

To build the program and draw the chart, run these commands in the project's folder:

    stet build -o tmp/figures
    tmp/figures examples/homes.chart -o tmp/homes.svg

Open tmp/homes.svg in a browser. Under the title and the heading are two rows of red houses, in blocks of five, and each house stands for 100 homes. Northfield has 23 whole houses on two lines, and then one with 40% of its ink. Old Town has four, and then one with 30%. The rest of a cut house is pale gray. The key shows a whole house as "= 100 homes", and half of one as "= 50 homes".

For a larger chart, with houses, bottles and trees, draw examples/town.chart.

## The chart file

A line is a `setting: value`, a row of the form `label = number`, or a comment that starts with `//`. Indentation doesn't matter. Numbers look like `1200`, `1,200` or `0.75`.

The last `=` ends a row's label, so `Women (n = 412) = 63` is a row. A label can't be just a setting's name: `size = 40` is refused, while `Size = 40` and `size of home = 3` are rows.

So that a note isn't drawn as a row, a label can never hold `//`, and can hold a colon only straight after a digit (0 to 9), as in `Q1: Leeds` or `10:30`. So `source: survey, n = 412` and `Leeds = 3 // n = 412` are refused. **Not every note is caught:** `Table 2: n = 412` is still a row, of 412. Put a note on a line of its own, after `//`.

| Above the first series | | Default |
|-|-|-|
| `title`, `note` | text at the top and the bottom | |
| `width` | the page's width in pixels. Its height follows from the chart | 800 |

| In a series | | Default |
|-|-|-|
| `series` | starts a series, and gives its heading | |
| `outline` | a polygon's corners, as described below | needed |
| `hole` | a hole in the outline above it | |
| `fill` | whether a partial icon fills toward the `right`, or `up` like a bottle | `right` |
| `counts`, `singular` | what the key calls the things, and just one of them | |
| `color` | `#rrggbb` or `#rgb`. If red, green and blue are all `d0` or more, it's refused as too pale to show a cut | from a palette |
| `part` | one of the parts that the rows are split into, as described below | |
| `size` | the icon's longer side in pixels | 32 |
| `block` | icons in a block | 5 |
| `lines` | the most lines that a row may take | 2 |
| `unit` | `same as` and another series' heading, to take that one's unit, as described below | its own |

An `outline` or a `hole` lists the x and y of each corner on one line, at any scale, with y running down. A comma or a space has to stand between every two coordinates, so the short forms that SVG's `points` allows, such as `100-100` and `.5.5`, are refused. Every comma is a separator, so write a thousand as `1000`.

An icon can have several outlines, and they may overlap, but no row may stand between them. **A hole belongs to one outline,** so another outline can cover it.

An icon's outlines are joined into one shape in the SVG, so no line shows where they meet edge to edge, whichever way their corners run. An icon with just one outline is written as it was drawn, so a faint line may remain where that outline crosses or touches itself.

**A color that's accepted can still hide the cut.** A beige such as `#e3e1cf` looks just like the pale gray of an icon's missing part, so check a light color by eye.

Each series has its own key, in which `counts` follows the number after only a space. **A `counts:` that starts with a digit runs on,** as in "= 100 5 to 17s", so start it with a word.

A series with no `unit:` line gets its own unit. It's the smallest of 1, 2 or 5 times a power of ten that lets the longest row fit, but never finer than the last decimal place in the series, so whole numbers get a unit of at least 1. For a smaller unit, allow more `lines`, a smaller `size` or more `width`.

## Sharing a unit

Rows of different series can be compared by their count of icons only if the series share a unit. Left to themselves, these series would draw 1,400 homes as 28 houses, and 2,340 as only 24. With the `unit:` line, a house is 100 homes in both.

    series: 2015
      counts: homes
      unit: same as 2025
      outline: 50,0 100,46 88,46 88,96 12,96 12,46 0,46
      Leeds = 1,400

    series: 2025
      counts: homes
      outline: 50,0 100,46 88,46 88,96 12,96 12,46 0,46
      Leeds = 2,340

The series that's named may be above or below, and several may name it. Just one series may have that heading, and it can't have a `unit:` line of its own. Headings match if they have the same words, however they're spaced, and capitals count.

A series that takes a unit keeps its own icon, `color`, parts and key, which shows a half only if its own icons call for one. The unit may be finer than its last decimal place. examples/years.chart has more.

**Name the series with the largest numbers,** since it chooses a unit that fits its own rows, and doesn't look at whether the others' fit. If a row doesn't fit on its `lines` at the unit that it takes, the chart is refused at the `unit:` line. Allow more `lines`, or move `unit:` to the other series.

All the series in a chart share one column of labels and values. So a long label in one narrows the room for the icons in all of them, and can change another's unit, even that of a series that's named.

## Splitting rows into parts

    series: New homes
      counts: homes
      outline: 50,0 100,46 88,46 88,96 12,96 12,46 0,46
      part: #1f6f8b Social
      part: Shared
      part: Market

      Leeds = 630 + 25 + 1,685
      York = 0 + 400 + 30

A series may have two or more `part:` lines above its rows, and then it can't have a `color:`. Each gives a name, after a color if it starts with `#`. In a series that shares no unit, a part with no color takes the first of the palette's five that no part of the series names or has taken, and is refused if none is left. A part's color can't be too pale, and no two parts of a series may have the same name or color, so `#c33` and `#CC3333` clash. Names match as headings do. **Colors that are merely alike pass,** so check by eye that a reader can tell them apart.

Each row has one number for each part, in order, joined by `+`. Its value is their exact sum, which can have at most 18 digits before its point. The row gets the unit, icons and last cut that its total would get alone. The parts color those icons in order, and an icon where they meet is divided by area, in the direction of `fill`. Small text under the icons gives the parts that aren't 0, as in "Under 5: 168 · 5 to 17: 630", and the key names every color. **Parts that are named in both directions of writing can be jumbled** in that text, as when one name is in Hebrew and the next is `18-64 years`. examples/parts.chart has more.

A series and all that take its unit color their parts together, from the top of the file down, so a name has one color in all of them unless you write different ones.
- A written color always stands.
- A part without one takes the first color that's written for its name in those series, above or below.
- Failing that, its name takes, in all of them, the first of the palette that none of their parts names or has taken.
- The first part that's left without a color is refused. That happens if the palette has run out, or if the part would take a color that its own series already has, written or taken.

## Running the command

    figures [CHART] [-o FILE]

With no chart file it reads standard input, and with no `-o` it prints the SVG. It exits with 1 for a mistake in the chart, whose line it names, with 2 for a bad option or an unreadable file, and with 3 if it can't save.

`-o` replaces an existing file only if it's empty, or begins with `<svg` or `<?xml` after any byte order mark and white space. Any other file, and the chart file itself, is left untouched, with exit 2. The file's name doesn't matter, and a link is judged by what it leads to. A file is replaced completely or not at all. **`-o` replaces any SVG or XML file, even one that this program didn't write,** so take care not to name your own drawing.

`-o` can also write to a pipe, to `/dev/null`, or to a standard stream such as `/dev/stdout`. Other devices may be refused: `-o /dev/zero` exits with 3.

## Pasting a picture into a web page

Any number of pictures can be pasted into one web page or SVG, since their ids include a hash of the chart. Two copies of the very same picture have the same ids, so don't hide the first with `display: none`, or the browser may leave the second's partial and divided icons uncut.

A pasted picture looks the same in a right-to-left page as it does alone. **A page's own styles can still change it:** its text inherits such things as `letter-spacing`, and a rule for `svg`, `text` or `*` can override its font, colors or direction. To keep a page's styles out, show the file with `<img>`.

## What's proved, and what's tested

The counting and the layout are proved: the unit, how many icons there are, how much each stands for, and where it goes. Reading the chart file, measuring ink and text, and writing the SVG are only tested. In particular, **how much a partial icon stands for is proved, but where to cut it is only tested.**

A proof covers every run that finishes. It doesn't rule out a crash, such as running out of memory. `stet prove` checks the proofs, and `stet test --scripts` runs the tests.

### Proved

**Numbers,** other than an icon's coordinates (src/amounts.stet):
- A number is accepted just when it's well formed, and is read as its digits say.
- A number is written with digits that say the same amount, commas between the thousands, and no spare zeros at the end.

**Units,** for whatever room the labels leave (src/units.stet, src/series_units.stet and src/panels.stet):
- The unit lets every row fit.
- A series' own unit is the smallest round number that fits, but is never finer than the last decimal place of its rows' values. Whole values get at least 1. For a split row only the total counts, so `0.75 + 1.25` is whole.
- A series that takes a unit has the same round unit as the series that it names. Finding that series by its heading is only tested.

**Rows** (src/panels.stet, src/grid.stet and src/parts.stet):
- A row has its value divided by the unit, rounded down, in whole icons. One more stands for exactly what's left over, if anything is.
- Icons come in blocks of the size that was asked for, and a line holds as many blocks as fit.
- Every icon is within the width and the lines that the series has, and no two in a row touch.
- In a split row, each part's shares of the icons add up to exactly its number, and a part of 0 has none. The parts come in order, and together they make up all that each icon stands for.
- Splitting rows changes neither their unit, nor any icon's place in its row, nor how much it stands for.

**The page,** as to what is to be drawn and where (src/page.stet, src/keys.stet, src/captions.stet and src/canvas.stet):
- Each of a row's icons is drawn once, in order, at its place, with its parts' shares, and marked as its own series' icon. The only other icons are in the keys.
- Each icon gets one SVG element at its place, which is a whole icon just when it stands for the unit.
- The box of an icon, a text or a dividing line never leaves the page or covers another. Each row is below the one before.
- Each row that's drawn is given its label and its value. A row of 0 has no icons.
- A key shows a whole icon and the unit. If the series has a partial or divided icon, it also shows half an icon and half the unit, unless that needs a 19th decimal place. A whole icon for each part follows, with its name.
- Once a chart has been read, it's refused for just three reasons. A single block is too wide for the room beside the labels, a part's number other than 0 is too wide for that room, or a row doesn't fit at the unit that its series takes.

**The command** (src/main.stet):
- The picture is saved or printed only after the whole chart has been drawn, and `-o` has been checked.
- If a mistake is found in the chart, or saving fails, the command never exits with 0.

### Checked on every run

The proofs rely on three things that the program checks as it goes:
- A split row's numbers add up to its value.
- A series that's named by a `unit:` line has none of its own.
- A key's number fits on the page.

### Only tested

- **Reading the chart file.** This covers where its lines end, picking out each number, matching a `unit:` line to a heading, and reporting mistakes by line.
- **Giving each part its color.** The colors in series that share a unit are compared with a plain model, on random charts.
- **Measuring the ink, and finding each cut.** These use floating point. They're compared with a separate scan of random drawings that have holes, overlaps and crossings.
- **Preparing an icon.** This covers scaling it to its size, refusing a hole that lies outside its outline, and joining its outlines into one shape. A joined icon's ink is compared with the same scan, and test/browser.py checks in Chromium that a square in many pieces has the pixels of a whole one.
- **Measuring and wrapping text,** whose width is an estimate. This covers the width of the labels' column, and so the room that the icons have. It also covers that no row's value, part's number or key's number is broken across lines, that a part's colon stays with its name, and that the SVG names the font that was measured.
- **The other words on the page.** These are the title, the headings, the note, the key's nouns and the text of a row's parts. That a row of 0 is still listed is only tested too.
- **Writing the SVG.** This covers that the ink and the letters stay in their boxes, that each series gets its own drawing at one size and in its color, and that each share becomes the right color and cut. test/picture.py reads the SVG of random charts with long text, narrow pages, parts and shared units. It checks the icons, counts, blocks, ink, text and key, and that nothing is covered or off the page. It also checks that splitting moves no last cut, and that sharing a unit changes no other series' unit or icons.
- **Pasting into a web page.** test/browser.py compares a picture's pixels in right-to-left pages, and is skipped if Chromium isn't installed. Other tests check that different pictures share no id. The hash has 48 bits, so two could by chance, once in 280 trillion pairs.
- **Saving.** This covers that `-o` recognizes the chart file, and a file that isn't an SVG. Simulated crashes and disk failures test that it replaces its file completely or not at all.

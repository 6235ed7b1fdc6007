# Rows of Little Figures

`figures` draws a pictogram chart. You give it numbers, and an icon as polygon outlines. It chooses a round value for one icon, wraps each row into blocks that are easy to count, cuts the last icon so that the right share of its ink remains, and writes an SVG with a key.

    stet build -o tmp/figures
    tmp/figures examples/town.chart -o tmp/town.svg

With no chart file it reads standard input, and with no `-o` it prints. It exits with 1 for a mistake in the chart, whose line it names, with 2 for a bad option or an unreadable file, and with 3 if it can't save.

## The chart file

    title: Homes built last year

    series: New homes
      counts: homes
      outline: 50,0 100,46 88,46 88,96 12,96 12,46 0,46
      hole: 40,56 60,56 60,80 40,80

      Northfield = 2,340
      Old Town = 430

A line is a `setting: value`, a row of the form `label = number`, or a comment that starts with `//`. Indentation doesn't matter. Numbers look like `1200`, `1,200` or `0.75`.

| Above the first series | | Default |
|-|-|-|
| `title`, `note` | text at the top and the bottom | |
| `width` | the page's width in pixels. Its height follows from the chart | 800 |

| In a series | | Default |
|-|-|-|
| `series` | starts a series, and gives its heading | |
| `outline` | a polygon's corners, on one line, as in SVG's `points`: any scale, with y running down. An icon can have several, and they may overlap | needed |
| `hole` | a hole in the outline above it | |
| `fill` | whether a partial icon fills toward the `right`, or `up` like a bottle | `right` |
| `counts`, `singular` | what the key calls the things, and just one of them | |
| `color` | `#rrggbb` or `#rgb` | from a palette |
| `size` | the icon's longer side in pixels | 32 |
| `block` | icons in a block | 5 |
| `lines` | the most lines that a row may take | 2 |

Each series gets its own unit. It's the smallest of 1, 2 or 5 times a power of ten that lets the longest row fit, but never finer than the last decimal place in the series, so whole numbers get a unit of at least 1. For a smaller unit, allow more `lines`, a smaller `size` or more `width`.

## What's proved, and what's tested

Proved, for the layout of any series (src/units.stet, src/grid.stet and src/panels.stet):
- The unit is round, and lets every row fit. Given how many icons a row can hold and the series' last decimal place, it's the smallest that does. Finding those two is only tested.
- A row has its value divided by the unit, rounded down, in whole icons. One more stands for exactly what's left over, if anything is.
- Every icon is within the width and the lines that the series has, and no two in a row touch. The layout is refused only if a single block is too wide.

Only tested:
- Measuring the ink and finding the cut. These use floating point, and are compared with a separate scan of random drawings that have holes, overlaps and crossings.
- Reading the chart file, placing rows and text on the page, the key, and writing the SVG, including that a series' icons are all the same size. test/picture.py reads the SVG of random charts, and checks the counts, the blocks, the fit and the ink.

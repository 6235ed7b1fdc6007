// Where a row's icons go: in blocks that are easy to count, wrapped onto lines of whole blocks.

// A length in pixels or a number of things, as the chart file may set it.
pub type Measure = Int where 1 <= it <= 10_000

// The top left corner of an icon, from that of its row.
pub data Place { x: Int, y: Int }

// The icons of a series, and how they're grouped.
pub data Pattern { icon_width: Measure, icon_height: Measure, block: Measure }

fn Pattern.icon_gap(self) -> Int { max(@icon_width, @icon_height) / 8 + 1 }
fn Pattern.block_gap(self) -> Int { 4 * @icon_gap() }
pub fn Pattern.line_gap(self) -> Int { 2 * @icon_gap() }

// From one icon to the next in its block, from one block to the next, and from line to line.
fn Pattern.icon_step(self) -> Int { @icon_width + @icon_gap() }
fn Pattern.block_step(self) -> Int { @block_width() + @block_gap() }
fn Pattern.line_step(self) -> Int { @icon_height + @line_gap() }

pub fn Pattern.block_width(self) -> Int { @block * @icon_step() - @icon_gap() }

pub type Grid {
  pub readonly pattern: Pattern,
  pub readonly width: Measure,
  pub readonly blocks_per_line: Measure,
}
  claim @blocks_per_line * @pattern.block_step() - @pattern.block_gap() <= @width

// Puts as many blocks on a line as fit in the width. Returns none if not even one does.
pub fn Grid.within(width: Int, pattern: Pattern) -> Grid? {
  require width <= 10_000
  claim (result is none) == (width < pattern.block_width())
  claim if result is some(grid) { grid.width == width and grid.pattern == pattern }

  if width < pattern.block_width() { return none }
  Grid { pattern, width, blocks_per_line: (width + pattern.block_gap()) / pattern.block_step() }
}

pub fn Grid.icons_per_line(self) -> Int { @blocks_per_line * @pattern.block }

// The height of a row that takes this many lines.
pub fn Grid.height(self, lines: Int) -> Int {
  (lines - 1) * @pattern.line_step() + @pattern.icon_height
}

// Where a row's icon goes, counting from 0.
pub fn Grid.place(self, index: Size) -> Place {
  claim 0 <= result.x and result.x + @pattern.icon_width <= @width
  claim 0 <= result.y

  block = index / @pattern.block
  Place {
    x: block % @blocks_per_line * @pattern.block_step()
      + index % @pattern.block * @pattern.icon_step(),
    y: block / @blocks_per_line * @pattern.line_step(),
  }
}

// An icon is clear of each one before it: further right on the same line, or on a lower line.
pub proof fn icons_never_touch(grid: Grid, earlier: Size, later: Size) {
  require earlier < later

  spec first = grid.place(earlier)
  spec second = grid.place(later)
  claim (second.y == first.y and second.x > first.x + grid.pattern.icon_width)
    or second.y > first.y + grid.pattern.icon_height
}

// As many icons as some lines hold stay within those lines.
pub proof fn icons_keep_to_their_lines(grid: Grid, index: Size, lines: Measure) {
  require index < lines * grid.icons_per_line()
  claim grid.place(index).y + grid.pattern.icon_height <= grid.height(lines)
}

// Where a row's icons go: in blocks that are easy to count, wrapped onto lines of whole blocks.

// The most that the chart file may give for `width`, `size`, `block` or `lines`.
pub const max_measure = 10_000

// A length in pixels or a number of things, as the chart file may set it.
pub type Measure = Int where 1 <= it <= max_measure

// The width that a page has left for icons, beside its labels. It's no wider than the widest page,
// so a grid's width is a Measure too. It's 0 or less if the margins and labels take everything.
pub type Room = Int where it <= max_measure

// The top left corner of an icon, from that of its row.
pub data Place { x: Int, y: Int }

// The icons of a series, and how they're grouped.
pub data Pattern { icon_width: Measure, icon_height: Measure, block: Measure }

fn Pattern.icon_gap(self) -> Int { max(@icon_width, @icon_height) / 8 + 1 }
fn Pattern.block_gap(self) -> Int { 4 * @icon_gap() }
pub fn Pattern.line_gap(self) -> Int { 2 * @icon_gap() }

// From one icon to the next in its block, from one block to the next, and from line to line.
fn Pattern.icon_step(self) -> Int { @icon_width + @icon_gap() }
fn Pattern.block_step(self) -> Int { @block_width() + @block_gap() }
fn Pattern.line_step(self) -> Int { @icon_height + @line_gap() }

pub fn Pattern.block_width(self) -> Int { @block * @icon_step() - @icon_gap() }

// The width of some blocks side by side, with a gap between each two icons and each two blocks.
pub spec fn Pattern.width_of(self, blocks: Int) -> Int {
  blocks * (@block * @icon_width + (@block - 1) * @icon_gap()) + (blocks - 1) * @block_gap()
}

pub type Grid {
  pub readonly pattern: Pattern,
  pub readonly width: Measure,
  pub readonly blocks_per_line: Measure,
}
  // A line's blocks fit in the width, and one more wouldn't.
  claim @pattern.width_of(@blocks_per_line) <= @width < @pattern.width_of(@blocks_per_line + 1)

// Puts as many blocks on a line as fit in the width. Returns none if not even one does.
pub fn Grid.within(width: Room, pattern: Pattern) -> Grid? {
  claim (result is none) == (width < pattern.width_of(1))
  claim if result is some(grid) { grid.width == width and grid.pattern == pattern }

  if width < pattern.block_width() { return none }
  Grid { pattern, width, blocks_per_line: (width + pattern.block_gap()) / pattern.block_step() }
}

pub fn Grid.icons_per_line(self) -> Int { @blocks_per_line * @pattern.block }

// The height of a row that takes this many lines.
pub fn Grid.height(self, lines: Int) -> Int {
  (lines - 1) * @pattern.line_step() + @pattern.icon_height
}

// Where a row's icon goes, counting from 0.
pub fn Grid.place(self, index: Size) -> Place {
  claim 0 <= result.x and result.x + @pattern.icon_width <= @width
  claim 0 <= result.y

  block = index / @pattern.block
  Place {
    x: block % @blocks_per_line * @pattern.block_step()
      + index % @pattern.block * @pattern.icon_step(),
    y: block / @blocks_per_line * @pattern.line_step(),
  }
}

// Icons come in blocks of the pattern's size, which stand further apart than their icons do, and a
// line ends only when it's full.
pub proof fn icons_come_in_blocks(grid: Grid, index: Size, lines: Measure) {
  require index < lines * grid.icons_per_line()

  spec here = grid.place(index)
  spec next = grid.place(index + 1)
  spec gap = next.x - (here.x + grid.pattern.icon_width)
  claim if (index + 1) % grid.pattern.block != 0 {
    next.y == here.y and gap == grid.pattern.icon_gap()
  } else if (index + 1) / grid.pattern.block % grid.blocks_per_line != 0 {
    next.y == here.y and gap == grid.pattern.block_gap() and gap > grid.pattern.icon_gap()
  } else {
    next.x == 0 and next.y == here.y + grid.pattern.icon_height + grid.pattern.line_gap()
  }

  // The icon counts on within its block, and the block within its line.
  counting_on(index, grid.pattern.block)
  counting_on(index / grid.pattern.block, grid.blocks_per_line)
}

// Adding one either raises the remainder, or else takes it back to 0 and raises the quotient.
proof fn counting_on(count: Size, group: Measure) {
  claim if (count + 1) % group == 0 {
    count % group == group - 1 and (count + 1) / group == count / group + 1
  } else {
    (count + 1) % group == count % group + 1 and (count + 1) / group == count / group
  }
}

// An icon is clear of each one before it: further right on the same line, or on a lower line.
pub proof fn icons_never_touch(grid: Grid, earlier: Size, later: Size) {
  require earlier < later

  spec first = grid.place(earlier)
  spec second = grid.place(later)
  claim (second.y == first.y and second.x > first.x + grid.pattern.icon_width)
    or second.y > first.y + grid.pattern.icon_height

  // The later icon is further on in its block, or its block is on its line, or its line is lower.
  // The prover finds this by itself only after a long search.
  spec first_block = earlier / grid.pattern.block
  spec second_block = later / grid.pattern.block
  counting_keeps_order(earlier, later, grid.pattern.block)
  counting_keeps_order(first_block, second_block, grid.blocks_per_line)
  prove if first_block / grid.blocks_per_line < second_block / grid.blocks_per_line {
    second.y >= first.y + grid.pattern.line_step()
  }
}

proof fn counting_keeps_order(low: Size, high: Size, group: Measure) {
  claim if low < high {
    low / group < high / group or (low / group == high / group and low % group < high % group)
  }
}

// As many icons as some lines hold stay within those lines, and any more don't.
pub proof fn icons_keep_to_their_lines(grid: Grid, index: Size, lines: Measure) {
  claim (index < lines * grid.icons_per_line())
    == (grid.place(index).y + grid.pattern.icon_height <= grid.height(lines))
}

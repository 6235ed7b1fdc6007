// Gives each part its color. Series that share a unit color their parts together.
import ./charts { Mistake, Part, SameAs, name_key }
import ./colors { Color, ColorSet }

// A `part:` line, with its color if one is written there.
pub data PartDraft { line: Int, name: Text, color: Color? }

// A series' parts. No two may have the same name, or the same color, whether written or taken.
pub type PartDrafts {
  pub readonly list: List<PartDraft> = [],
  names: Set<Text> = Set(),
  colors: ColorSet = ColorSet(),
}

pub fn PartDrafts.new() -> PartDrafts { PartDrafts {} }

pub fn PartDrafts.add(edit self, take part: PartDraft) {
  if not @names.add(name_key(part.name)) {
    fail part.mistake("another part of this series has this name")
  }

  if part.color is some(color) and not @colors.add(color) {
    fail part.mistake("another part of this series has this color")
  }

  @list.push(part)
}

pub fn PartDraft.mistake(self, message: Str) -> Mistake { Mistake { line: @line, message } }

// A scheme for each series that has a unit of its own. Those that take its unit share its scheme.
pub type Schemes { list: List<Scheme>, links: [SameAs?] }

pub fn Schemes.new(links: [SameAs?]) -> Schemes {
  Schemes { list: List.filled(links.size, Scheme {}), links }
}

pub fn Schemes.for_series(self, at: Size) -> edit Scheme { @list[@links[at]?.series else at] }

// The color of each name that has one, and those of the palette that no part has written or taken.
pub type Scheme { by_name: Map<Text, Color> = Map(), spare: List<Color> = colors.palette }

// Every series does this before any is colored, since a color that's written below counts too.
pub fn Scheme.add_written(edit self, parts: PartDrafts) {
  @spare.retain(color => not parts.colors.has(color))
  for part in parts.list {
    if part.color is some(color) { _ = @by_name.get_or_insert(name_key(part.name), color) }
  }
}

pub fn Scheme.color(edit self, take parts: PartDrafts) -> List<Part> {
  parts.list.map(part => {
    if part.color is some(written) { return Part { name: part.name, color: written } }

    color = @color_for(part)
    if not parts.colors.add(color) {
      fail part.mistake(
        "this part would take {color} from a series that shares its unit, but another "
          + "part of this series has that color: give it one, as in `part: #333 Name`"
      )
    }

    Part { name: part.name, color }
  })
}

// A name that has no color yet takes the first that's left in the palette, and keeps it.
fn Scheme.color_for(edit self, part: PartDraft) -> Color {
  name = name_key(part.name)
  if @by_name.get(name) is some(known) { return known }

  if @spare.is_empty() {
    fail part.mistake(
      "the palette has no color left for this part: give it one, as in `part: #333 Name`"
    )
  }

  color = @spare.remove(0)
  @by_name[name] = color
  color
}

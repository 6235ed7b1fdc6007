// Writes the parts of an SVG file.
import markup
import ./charts { Part }
import ./colors { Color }
import ./grid { Place }
import ./icons { Icon, Window }
import ./lettering { Font }
import ./shapes { Ring }

// What's been cut from a partial icon is shown in this color, so that it reads as a part.
const ghost_color = "#e3e1dc"

// Text is placed by its left end, so it mustn't inherit a right-to-left web page's direction.
pub fn document(width: Int, height: Int, body: Html) -> Text {
  file: Html = """
    <svg xmlns="http://www.w3.org/2000/svg" xmlns:xlink="http://www.w3.org/1999/xlink" width="{width}" height="{height}" viewBox="0 0 {width} {height}" font-family="Helvetica, Arial, sans-serif" direction="ltr">
    <rect width="{width}" height="{height}" fill="#fff"/>
    {body}</svg>

    """
  file.xml()
}

// One line of text, in a box whose top left corner is `at`.
pub fn text(line: Str, font: Font, at: Place) -> Html {
  baseline = at.y + font.line_height / 2 + font.size * 35 / 100
  weight = if font.is_bold { "bold" } else { "normal" }
  """
    <text x="{at.x}" y="{baseline}" font-size="{font.size}" font-weight="{weight}" fill="{font.color}">{line}</text>

    """
}

// A faint horizontal line.
pub fn rule(left: Int, right: Int, y: Int) -> Html {
  """
    <rect x="{left}" y="{y}" width="{right - left}" height="1" fill="#cfccc5"/>

    """
}

// A series' icon. It's defined once, and each copy is only moved, so they're all the same size.
pub type Stamp {
  pub readonly number: Int,
  pub readonly icon: read Icon,
  pub readonly color: Color,
  pub readonly parts: [Part],
  picture: Int,
  link: Url,  // leads to its definition
}

// Every id includes `picture`, the chart's fingerprint, since ids reach across a whole web page.
pub fn Stamp.new(picture: Int, number: Int, icon: Icon, color: Color, parts: [Part]) -> Stamp {
  Stamp { number, icon, color, parts, picture, link: "#icon-{picture}-{number}" }
}

pub fn Stamp.definition(self) -> Html {
  path: Html = "<path d=\"{@icon.rings().map(ring => path_data(ring)).join(" ")}\"/>"
  id = @link.trim_prefix("#")
  "<defs><g id=\"{id}\" fill-rule=\"evenodd\">\n{path}\n</g></defs>\n"
}

// This spells the link out, since checking a Url for each of a million icons takes 5% longer.
pub fn Stamp.whole(self, at: Place, color: Str) -> Html {
  """
    <use xlink:href="#icon-{@picture}-{@number}" x="{at.x}" y="{at.y}" fill="{color}"/>

    """
}

// No two icons share a place, so the place names the clipping path. An Html takes no text inside
// `url(…)`, so the link to it has to spell that name out again.
pub fn Stamp.partial(self, at: Place, color: Str, window: Window) -> Html {
  ink: Html = """
      <use xlink:href="{@link}" fill="{color}" clip-path="url(#cut-{@picture}-{at.x}-{at.y})"/>

    """
  @cut_icon(at, clip_path("cut-{@picture}-{at.x}-{at.y}", window), ghost_color, ink)
}

// One part of a divided icon. Its window runs from the icon's start to where the part ends.
pub data Layer { color: Str, window: Window }

// An icon in which parts meet. Colors that only met edge to edge would let a hairline show between
// them, so the last is painted first, and each one before it is painted on top.
pub fn Stamp.divided(self, at: Place, layers: [Layer], is_whole: Bool) -> Html {
  last = layers.size - 1
  (ground, cut) = if is_whole {
    (layers[last].color, layers[..last])
  } else {
    (ghost_color, layers)
  }

  var clips: Html = "", inks: Html = ""
  for index, layer in reverse cut {
    clips.add(clip_path("cut-{@picture}-{at.x}-{at.y}-{index}", layer.window))
    inks.add("""
        <use xlink:href="{@link}" fill="{layer.color}" clip-path="url(#cut-{@picture}-{at.x}-{at.y}-{index})"/>

      """)
  }

  @cut_icon(at, clips, ground, inks)
}

// A whole icon in the color `ground`, under the copies in `inks`, which `clips` cut.
fn Stamp.cut_icon(self, at: Place, clips: Html, ground: Str, inks: Html) -> Html {
  """
    <g transform="translate({at.x} {at.y})">
    {clips}  <use xlink:href="{@link}" fill="{ground}"/>
    {inks}</g>

    """
}

fn clip_path(id: Str, window: Window) -> Html {
  """
      <clipPath id="{id}"><rect x="{pixels(window.x)}" y="{pixels(window.y)}" width="{pixels(window.width)}" height="{pixels(window.height)}"/></clipPath>

    """
}

fn path_data(ring: Ring) -> Text {
  "M{ring.map(corner => "{pixels(corner.x)},{pixels(corner.y)}").join(" L")} Z"
}

fn pixels(length: F64) -> Text { length.to_fixed(icons.fine_places).without_trailing_zeros() }

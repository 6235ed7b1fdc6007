// Writes the parts of an SVG file.
import markup
import ./charts { Part }
import ./colors { Color }
import ./grid { Place }
import ./icons { Icon, Window }
import ./lettering { Font }
import ./shapes { Ring }

// What's been cut from a partial icon is shown in this color, so that it reads as a part.
const ghost_color = "#e3e1dc"

// Text is placed by its left end, so it mustn't inherit a right-to-left web page's direction.
pub fn document(width: Int, height: Int, body: Html) -> Text {
  file: Html = """
    <svg xmlns="http://www.w3.org/2000/svg" xmlns:xlink="http://www.w3.org/1999/xlink" width="{width}" height="{height}" viewBox="0 0 {width} {height}" font-family="Helvetica, Arial, sans-serif" direction="ltr">
    <rect width="{width}" height="{height}" fill="#fff"/>
    {body}</svg>

    """
  file.xml()
}

// One line of text, in a box whose top left corner is `at`.
pub fn text(line: Str, font: Font, at: Place) -> Html {
  baseline = at.y + font.line_height / 2 + font.size * 35 / 100
  weight = if font.is_bold { "bold" } else { "normal" }
  """
    <text x="{at.x}" y="{baseline}" font-size="{font.size}" font-weight="{weight}" fill="{font.color}">{line}</text>

    """
}

// A faint horizontal line.
pub fn rule(left: Int, right: Int, y: Int) -> Html {
  """
    <rect x="{left}" y="{y}" width="{right - left}" height="1" fill="#cfccc5"/>

    """
}

// A series' icon. It's defined once, and each copy is only moved, so they're all the same size.
// Every id includes `picture`, the chart's fingerprint, since ids reach across a whole web page.
pub data Stamp { picture: Int, number: Int, icon: read Icon, color: Color, parts: [Part] }

pub fn Stamp.definition(self) -> Html {
  path: Html = "<path d=\"{@icon.rings().map(ring => path_data(ring)).join(" ")}\"/>"
  "<defs><g id=\"icon-{@picture}-{@number}\" fill-rule=\"evenodd\">\n{path}\n</g></defs>\n"
}

pub fn Stamp.whole(self, at: Place, color: Str) -> Html {
  """
    <use xlink:href="#icon-{@picture}-{@number}" x="{at.x}" y="{at.y}" fill="{color}"/>

    """
}

// No two icons share a place, so the place names the clipping path.
pub fn Stamp.partial(self, at: Place, color: Str, window: Window) -> Html {
  """
    <g transform="translate({at.x} {at.y})">
      <clipPath id="cut-{@picture}-{at.x}-{at.y}">{rectangle(window)}</clipPath>
      <use xlink:href="#icon-{@picture}-{@number}" fill="{ghost_color}"/>
      <use xlink:href="#icon-{@picture}-{@number}" fill="{color}" clip-path="url(#cut-{@picture}-{at.x}-{at.y})"/>
    </g>

    """
}

// One part of a divided icon. Its window runs from the icon's start to where the part ends.
pub data Layer { color: Str, window: Window }

// An icon in which parts meet. Colors that only met edge to edge would let a hairline show between
// them, so the last is painted first, and each one before it is painted on top.
pub fn Stamp.divided(self, at: Place, layers: [Layer], is_whole: Bool) -> Html {
  last = layers.size - 1
  (ground, cut) = if is_whole {
    (layers[last].color, layers[..last])
  } else {
    (ghost_color, layers)
  }

  var clips: Html = "", copies: Html = ""
  for index, layer in reverse cut {
    clips.add("""
        <clipPath id="cut-{@picture}-{at.x}-{at.y}-{index}">{rectangle(layer.window)}</clipPath>

      """)
    copies.add("""
        <use xlink:href="#icon-{@picture}-{@number}" fill="{layer.color}" clip-path="url(#cut-{@picture}-{at.x}-{at.y}-{index})"/>

      """)
  }

  """
    <g transform="translate({at.x} {at.y})">
    {clips}  <use xlink:href="#icon-{@picture}-{@number}" fill="{ground}"/>
    {copies}</g>

    """
}

fn rectangle(window: Window) -> Html {
  """
    <rect x="{pixels(window.x)}" y="{pixels(window.y)}" width="{pixels(window.width)}" height="{pixels(window.height)}"/>
    """
}

fn path_data(ring: Ring) -> Text {
  "M{ring.map(corner => "{pixels(corner.x)},{pixels(corner.y)}").join(" L")} Z"
}

fn pixels(length: F64) -> Text { length.to_fixed(icons.fine_places).without_trailing_zeros() }

// The ids themselves are pinned by the whole pictures in main.tests, which use every hashed field.
import ./pictures { attributes, picture }
import ./samples { homes, split_wedges, wedges }

fn ids_in(drawn: Str) -> Set<Text> { Set.of(attributes(drawn, " id=\"", "id")) }

test "triangles that share a web page with houses keep their own icons and cuts" {
  houses = picture("{homes}Leeds = 2340\nYork = 430")
  trees = picture("series: Trees\noutline: 50,0 90,80 10,80\nLeeds = 2310\nYork = 490")
  expect ids_in(houses).intersection(ids_in(trees)).keys() == []
}

// Even the same cut can't be shared, since a browser ignores a clipping path in a hidden picture.
test "pictures that differ in any one thing share no id, and link only to their own" {
  chart = "title: a\nnote: b\n{wedges}counts: c\nLeeds = 925\n{homes}York = 430\n"
    + "{split_wedges}Bath = 11 + 12 + 77"
  changes: List<(Text, Text)> = [
    ("title: a", "title: b"),
    ("note: b", "note: a"),
    ("note: b", "note: b\nwidth: 801"),
    ("Wedges", "Wedge"),
    ("size: 40", "size: 41"),
    ("lines: 1", "lines: 2"),
    ("#123", "#124"),
    ("counts: c", "counts: d"),
    ("counts: c", "counts: c\nfill: up"),
    ("counts: c", "counts: c\nblock: 4"),
    ("1,0 1,1", "1,0 0.9,1"),
    ("50,0", "50.001,0"),
    ("York", "hole: 40,56 60,56 60,80\nYork"),
    ("Leeds", "Leads"),
    ("925", "926"),
    ("430", "430.001"),
    ("430", "430\nHull = 0"),
    ("11 + 12", "12 + 11"),
    ("#200 b", "#201 b"),
    ("#200 b", "#200 B"),
    ("Bath", "unit: same as Homes\nBath"),
    ("Bath", "unit: same as Wedges\nBath"),
  ]

  var seen = Set<Text>()
  for text in [chart] + changes.map(((from, to)) => chart.replace(from, to)) {
    drawn = picture(text)
    ids = ids_in(drawn)
    expect seen.intersection(ids).keys() == []
    seen.add_all(ids)

    links = attributes(drawn, "href=", "xlink:href") + attributes(drawn, "url(", "clip-path")
    expect Set.of(links.map(link => "{link.trim_prefix("url(").trim_prefix("#").trim_suffix(")")}"))
      == ids
  }
}

// This chart's icon has this id if its joined outline is left out of the hash. Saved pictures whose
// outlines weren't joined have it, and could lend this one their icon, with a line through it.
const id_without_joining = "icon-116473218526021-1"

test "an icon that's joined has another id than the same one with its outlines apart" {
  drawn = picture("series:\noutline: 12,46 88,46 88,96 12,96\noutline: 0,46 100,46 50,0\na = 1")
  expect not ids_in(drawn).has(id_without_joining)
}

test "a chart gives the same bytes, however its file is laid out" {
  expect picture("// Homes\n\n{homes}  Leeds=2,340\r\n") == picture("{homes}Leeds = 2340")
}

test "the place and spacing of a `unit:` line don't change the bytes" {
  expect picture("{wedges}unit: same as Homes\nYork = 3\n{homes}Leeds = 30")
    == picture("// Two\n{wedges}York = 3\nunit:same  as  Homes\n{homes}Leeds = 30")
}

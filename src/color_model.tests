// Compares the colors of parts with a plain model, on random charts. The model shares no code with
// part_colors.stet, so that one slip can't change both.
import random
import ./chart_file { colors_in, complaint, parse }
import ./colors { full_spelling }

// Charts with few names and colors, so that their series often have the same ones. Each name has a
// second spelling, and so have two of the colors, of which one is in the palette.
table Name | plain: Str | respelled: Str {
  cafe     | "Café"     | "Cafe\u{301}"
  social   | "To let"   | "To \t let"
  small    | "to let"   | "to\u{a0}let"
  five     | "Under 5"  | "Under  5"
  six      | "Under 6"  | "Under  6"
  seven    | "Under 7"  | "Under  7"
}

table Paint  | written: Str | full: Str {
  short_red  | "#c33"       | "#cc3333"
  long_red   | "#CC3333"    | "#cc3333"
  black      | "#000"       | "#000000"
  blue       | "#1f6f8b"    | "#1f6f8b"
  blue_again | "#1F6F8B"    | "#1f6f8b"
}

data PartPlan { name: Name, is_respelled: Bool, paint: Paint? }

// One series of each family is named by the others.
type Family = first | second | alone
data SeriesPlan { family: Family, is_named: Bool, parts: [PartPlan?; 5] }

// A `part:` line. `group` is the position of the series that chooses its series' unit.
data PartLine { line: Int, series: Int, group: Int, name: Name, paint: Paint? }

// Returns a chart file that has no mistake but perhaps in its colors, and its `part:` lines.
fn planned_chart(plans: [SeriesPlan]) -> (Text, List<PartLine>) {
  var lines = List<Text>(), part_lines = List<PartLine>()
  for series, plan in plans {
    named = plans.find_where(other => other.family == plan.family and other.is_named)
    group = if plan.family is :alone { series } else { named else series }
    lines.append(["series: {series}", "outline: 0,0 4,0 4,2"])

    var parts = List<PartPlan>()
    for part in plan.parts.filter_map(part => part) {
      if parts.any(other => other.name == part.name) { continue }
      is_repeat = parts.any(other => other.paint?.full == part.paint?.full)
      parts.push(PartPlan { ..part, paint: if is_repeat { none } else { part.paint } })
    }

    if parts.size == 1 { parts.clear() }
    for part in parts {
      name = if part.is_respelled { part.name.respelled } else { part.name.plain }
      lines.push("part: {part.paint?.written else ""} {name}")
      part_lines.push(PartLine {
        line: lines.size,
        series,
        group,
        name: part.name,
        paint: part.paint,
      })
    }

    lines.push("a = 1{" + 1".repeat(max(parts.size - 1, 0))}")
    if group != series { lines.push("unit: same as {group}") }
  }

  (lines.join("\n"), part_lines)
}

data Colored { part: PartLine, written: Text, full: Text }
data LeftWithout { line: Int }

// The model, which follows the README's words, and searches the whole file for each part.
fn model_colors(parts: [PartLine]) -> List<Text> {
  five: List<Text> = ["#c8452d", "#1f6f8b", "#3b7a45", "#b9801a", "#6b4c8a"]
  written = parts.filter_map(part => part.paint.map(paint => Colored {
    part,
    written: paint.written,
    full: paint.full,
  }))

  var taken = List<Colored>(), colors = List<Text>()
  for part in parts {
    if part.paint is some(paint) {
      colors.push(paint.written)
      continue
    }

    others = (written + taken).filter(other => other.part.group == part.group)
    color = if others.first_where(other => other.part.name == part.name) is some(namesake) {
      Colored { ..namesake, part }
    } else {
      spare = five.first_where(color => others.all(other => other.full != color))
        else fail LeftWithout { line: part.line }
      Colored { part, written: spare, full: spare }
    }

    if others.any(other => other.part.series == part.series and other.full == color.full) {
      fail LeftWithout { line: part.line }
    }

    colors.push(color.written)
    taken.push(color)
  }

  colors
}

fn check_against_model(plans: [SeriesPlan]) {
  (text, parts) = planned_chart(plans)
  expected = model_colors(parts) catch left_without {
    expect complaint(text).starts_with("{left_without.line}: ")
    return
  }

  expect colors_in(parse(text)) == expected
}

test "parts are colored, or refused, as the model says" (plans: [SeriesPlan; 5]) {
  check_against_model(plans)
}

// Generated plans lean small, and seldom use up the palette or write two colors for one name.
test "so are those of crowded charts" {
  var rng = random.new(each(0..300))
  written_share = rng.below(6)  // in tenths
  var plans = List<SeriesPlan>()
  for _ in 0..4 {
    family: Family = if rng.below(4) > 0 { :first } else { :second }
    var plan = SeriesPlan { family, is_named: rng.below(2) == 0, parts: [none; 5] }
    for edit part in plan.parts {
      paint = Paint.all[rng.below(Paint.all.size)]
      part = PartPlan {
        name: Name.all[rng.below(Name.all.size)],
        is_respelled: rng.below(2) == 0,
        paint: if rng.below(10) < written_share { paint } else { none },
      }
    }

    plans.push(plan)
  }

  check_against_model(plans)
}

test "a reader can follow a color through series that share a unit" (plans: [SeriesPlan; 3]) {
  (text, parts) = planned_chart(plans)
  colors = colors_in(parse(text) catch _ { return }).map(color => full_spelling(color))
  for at, part in parts {
    group = parts.filter(other => other.group == part.group)
    written = group.filter(other => other.name == part.name).filter_map(other => other.paint?.full)
    for earlier, other in parts[..at] {
      if other.series == part.series { expect colors[earlier] != colors[at] }
      if other.group != part.group { continue }

      // A name has two colors, or a color two names, only if the designer wrote them.
      if other.name == part.name {
        expect colors[earlier] == colors[at] or Set.of(written).size > 1
      } else {
        expect colors[earlier] != colors[at] or not written.is_empty()
      }
    }
  }
}

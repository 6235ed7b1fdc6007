// Finds the series that each `unit:` line names.
import ./charts { Mistake, SameAs, name_key }
import ./drafts { Draft }
import ./values { UnitLine }

// For each series, the one whose unit it takes, if it has a `unit:` line.
pub fn find(drafts: [Draft]) -> List<SameAs?> {
  var by_heading = Map<Text, List<Size>>()
  for at, draft in drafts { by_heading.get_or_insert(name_key(draft.name), []).push(at) }

  var links: List<SameAs?> = List.filled(drafts.size, none)
  for at, draft in drafts {
    UnitLine { line, heading } = draft.unit_line else continue
    matches = by_heading.get(name_key(heading))
      else fail Mistake { line, message: "no series has the heading `{heading}`" }

    [named] = matches
      else fail Mistake { line, message: "more than one series has the heading `{heading}`" }

    if named == at {
      fail Mistake { line, message: "a series can't take its own unit" }
    }

    if drafts[named].unit_line is not none {
      fail Mistake { line, message: "`{heading}` has a `unit:` too: name a series that has none" }
    }

    links[at] = SameAs { line, series: named }
  }

  links
}

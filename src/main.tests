// These tests run the real main on a simulated machine.
import server/scenarios { CommandResult, check_all_or_nothing, read_file, run_command, write_file }
import ./samples { homes, house, split_homes, split_wine, two_wines, years }

const chart = "series: Wedges\nsize: 40\noutline: 0,0 1,0 1,1\nLeeds = 2,025\n"
const old_picture = "<svg>old</svg>"

fn with_tool(scene: fn()) {
  scenarios.run(main, autostart: false, files: [("chart", chart), ("old.svg", old_picture)], scene)
}

// Pictures

test "the picture is printed or saved" with scenarios {
  with_tool(() => {
    printed = run_command("chart").stdout
    expect printed.starts_with("<svg ") and printed.ends_with("</svg>\n")
    expect run_command("", input: chart) == CommandResult { stdout: printed }
    expect run_command("chart -o new.svg") == CommandResult {}
    expect read_file("new.svg") == printed
  })
}

const wine_picture: Str = embed "../test/pictures/wine.svg"

test "a chart with a title, a note and a hole gives its picture, byte for byte" with scenarios {
  wine = """
    title: Wine & water
    note: In litres
    width: 400
    series: Jura
    counts: litres
    singular: litre
    fill: up
    size: 40
    lines: 1
    outline: 0,0 4,0 4,4 0,4
    hole: 1,2 3,2 3,4 1,4
    Red = 2.25
    White = 0
    """
  with_tool(() => {
    write_file("wine.chart", "{wine}\n")
    expect run_command("wine.chart") == CommandResult { stdout: wine_picture }
  })
}

const years_picture: Str = embed "../test/pictures/years.svg"

test "so does one with a shared unit, joined outlines and parts" with scenarios {
  input = """
    width: 400
    series: 2015
    unit: same as 2025
    size: 40
    outline: 0,0 1,0 1,1
    Leeds = 100
    series: 2025
    size: 40
    lines: 1
    outline: 0,2 4,2 4,4 0,4
    outline: 0,2 2,0 4,2
    part: Social
    part: #123 Market
    Leeds = 150 + 125
    """
  with_tool(() => {
    expect run_command("", input: "{input}\n") == CommandResult { stdout: years_picture }
  })
}

test "a chart with parts is saved" with scenarios {
  split = each(split_homes, split_wine)
  with_tool(() => {
    expect run_command("-o split.svg", input: split) == CommandResult {}
    expect read_file("split.svg") is some(saved) and saved.contains(" · ")
  })
}

test "a chart whose series share a unit is saved" with scenarios {
  (shared, unit) = each((years, "100 homes"), (two_wines, "0.1"))
  with_tool(() => {
    expect run_command("-o shared.svg", input: shared) == CommandResult {}
    expect read_file("shared.svg") is some(saved) and saved.count(">= {unit}<") == 2
  })
}

test "labels that only resemble notes are drawn as they're written" with scenarios {
  input = "note: Source: survey // n = 412\n{homes}// source: survey, n = 412\n"
    + "Q1: Leeds = 3\n10:30 = 4\nTable 2: n = 12\nYes/no = 5\nWomen (n = 412) = 6\n"
  with_tool(() => {
    expect run_command("-o labels.svg", input: input) == CommandResult {}
    saved = read_file("labels.svg") else panic("the picture is saved")
    for label in ["Q1: Leeds", "10:30", "Table 2: n", "Yes/no", "Women (n = 412)"] {
      expect saved.contains(">{label}<")
    }

    expect saved.count("<use") == 3 + 4 + 12 + 5 + 6 + 1  // The last is in the key.
    expect saved.contains(">Source: survey // n = 412<")
  })
}

// Mistakes in the chart

test "a mistake is reported, and the old picture is kept" with scenarios {
  with_tool(() => {
    expect run_command("-o old.svg", input: "{chart}York = -1") == CommandResult {
      exit_code: 1,
      stderr: "figures: line 5: icons can't show a negative number\n",
    }

    expect read_file("old.svg") == old_picture

    write_file("latin", concat([chart, [0xe9], " = 1"]))
    expect run_command("latin")
      == CommandResult { exit_code: 1, stderr: "figures: line 5: this line isn't UTF-8\n" }
  })
}

// Each chart is refused with exit 1, no picture, and a message that has the words beside the chart.
fn check_refused(mistakes: [(Text, Text)]) {
  with_tool(() => {
    for (input, words) in mistakes {
      run = run_command("", input: input)
      expect run.exit_code == 1 and run.stdout == "" and run.stderr.contains(words)
    }
  })
}

test "a stray hole, a block that's too wide and a decimal comma are reported" with scenarios {
  check_refused([
    (
      "{homes}hole: 40,56 60,56 60,100 40,100\nLeeds = 3\n",
      "line 2: a hole of this outline reaches outside it",
    ),
    (
      "width: 300\nseries: Homes\nsize: 60\n{house}\nLeeds = 3\n",
      "line 2: a block of these icons is 332 pixels wide",
    ),
    ("{homes}Leeds = 1,5\n", "line 3: expected a number"),
  ])
}

test "a note that ends in a number is reported, and isn't drawn as a row" with scenarios {
  check_refused([
    ("{homes}Hull = 20\nsource: survey, n = 412\n", "line 4: a label can't hold"),
    ("{homes}Hull = 20\nNote: n = 412\n", "line 4: a label can't hold"),
    ("{homes}Leeds = 3 // n = 412\nHull = 20\n", "line 3: a label can't hold"),
  ])
}

test "a mistake in a series' parts is reported" with scenarios {
  split = "{homes}part: Social\npart: Market\n"
  leeds = "Leeds = 630 + 1,710\n"
  check_refused([
    ("{split}{leeds}York = 430\n", "line 6"),
    ("{homes}part: #c33 Social\npart: #CC3333 Market\n{leeds}", "line 4"),
    ("{homes}part: Social\npart: #e0e0e0 Market\n{leeds}", "pale"),
    ("{split}color: #3b7a45\n{leeds}", "line 5"),
    (
      "{split}Leeds = 999,999,999,999,999,998 + 1\nYork = 999,999,999,999,999,999.5 + 0.5\n",
      "line 6",
    ),
    ("{split}{leeds}series: Trees\noutline: 50,0 90,80 10,80\nLeeds = 300 + 65\n", "line 8"),
  ])
}

test "a mistake in a series' unit is reported" with scenarios {
  (more, fewer) = ("{house}\nLeeds = 2,340\n", "{house}\nLeeds = 1,400\n")
  check_refused([
    ("series: 2025\n{more}series: 2015\nunit: 100\n{fewer}", "line 5:"),
    ("series: New homes\n{more}series: Old homes\nunit: same as new homes\n{fewer}", "line 5:"),
    (
      "series: Homes\n{more}series: Flats\nunit: same as Homes\n{fewer}{homes}Leeds = 2,100\n",
      "line 5:",
    ),
    (
      "series: 2025\n{more}series: 2020\nunit: same as 2025\n{house}\nLeeds = 1,900\n"
        + "series: 2015\nunit: same as 2020\n{fewer}",
      "line 9:",
    ),
    ("series: 2025\nunit: same as 2025\n{more}", "line 2:"),
    ("series: 2025\n{more}unit = 3\n", "line 4:"),
    ("series: 2015\n{fewer}series: 2025\nunit: same as 2015\n{more}", "line 5:"),
  ])
}

test "a row that's too long for the unit that it takes is reported" with scenarios {
  check_refused([
    (
      "series: 2015\n{house}\nLeeds = 1,400\nseries: 2025\nunit: same as 2015\n{house}\nLeeds = 2,340\n",
      "line 5: at 50 to an icon, 2,340 doesn't fit on 2 lines",
    ),
  ])
}

test "a part that's left without a color by another series is reported" with scenarios {
  check_refused([
    (
      "series: 2025\n{house}\npart: Social\npart: Shared\npart: Market\nLeeds = 340 + 900 + 1,100\n"
        + "series: 2015\nunit: same as 2025\n{house}\n"
        + "part: Council\npart: Market\npart: Rented\npart: Owned\nLeeds = 500 + 400 + 300 + 200\n",
      "line 13:",
    ),
    (
      "series: 2015\nunit: same as 2025\n{house}\n"
        + "part: Social\npart: #c33 Market\nLeeds = 1,000 + 400\n"
        + "series: 2025\n{house}\npart: #CC3333 Social\npart: Shared\nLeeds = 1,440 + 900\n",
      "line 4:",
    ),
  ])
}

// Files, and what -o may replace

test "files that can't be used are reported" with scenarios {
  with_tool(() => {
    expect run_command("x")
      == CommandResult { exit_code: 2, stderr: "figures: \"x\": no such file or folder\n" }
    expect run_command("chart -o nowhere/new.svg").exit_code == 3
    expect run_command("chart -o ./chart").exit_code == 2
    expect read_file("chart") == chart
  })
}

test "a missing chart file or folder is named as the cause" with scenarios {
  with_tool(() => {
    unread = run_command("missing.chart")
    unsaved = run_command("-o nowhere/homes.svg", input: "{homes}Leeds = 3\n")
    expect (unread.exit_code, unsaved.exit_code) == (2, 3)
    for run in [unread, unsaved] {
      expect run.stdout == "" and run.stderr.contains("no such file or folder")
    }
  })
}

test "a chart that's piped in isn't replaced by its picture" with scenarios {
  with_tool(() => {
    expect run_command("-o chart", input: chart).exit_code == 2
    expect read_file("chart") == chart
  })
}

test "another chart, or one that a pipe has changed, isn't replaced by a picture" with scenarios {
  with_tool(() => {
    trees = "series: Trees\noutline: 50,0 90,80 10,80\nLeeds = 2310\nYork = 490\n"
    write_file("trees.chart", trees)
    expect run_command("chart -o trees.chart").exit_code == 2
    expect read_file("trees.chart") == trees

    expect run_command("-o chart", input: chart.replace("2,025", "2,050")).exit_code == 2
    expect read_file("chart") == chart
  })
}

// Tries to save over a file that has these contents.
fn check_saving_over(name: Str, contents: Str, is_replaced: Bool) {
  write_file(name, contents)
  run = run_command("chart -o {name}")
  if is_replaced {
    expect run == CommandResult {}
    expect read_file(name) == run_command("chart").stdout
  } else {
    expect run.exit_code == 2 and run.stdout == "" and run.stderr.contains("isn't an SVG")
    expect read_file(name) == contents
  }
}

table Space       | letter: Str {
  blank           | " "
  tab             | "\t"
  line_feed       | "\n"
  carriage_return | "\r"
}

table Opening | words: Str      | is_svg: Bool {
  svg         | "<svg"          | true
  xml         | "<?xml"         | true
  chart_file  | chart           | false
  comment     | "// <svg"       | false
  web_page    | "<html><svg"    | false
  capitals    | "<SVG"          | false
  almost_svg  | "<sv "          | false
  almost_xml  | "<?xm "         | false
  late_mark   | " \u{feff}<svg" | false
}

test "only an SVG is replaced" (has_mark: Bool, spaces: List<Space>, opening: Opening, rest: Text)
    with scenarios {
  mark = if has_mark { "\u{feff}" } else { "" }
  contents = "{mark}{spaces.map(space => space.letter).join("")}{opening.words}{rest}"
  with_tool(() => {
    for name in ["out.svg", "out.chart"] { check_saving_over(name, contents, opening.is_svg) }
  })
}

test "an empty file is replaced, but not one that's only blank" with scenarios {
  with_tool(() => {
    check_saving_over("empty.txt", "", is_replaced: true)
    for blank in ["\n", "\u{feff}", "\u{feff} "] {
      check_saving_over("blank.svg", blank, is_replaced: false)
    }
  })
}

test "any amount of white space may come first" with scenarios {
  with_tool(() => {
    for count in [65_533, 200_000] {
      check_saving_over("out", "{" ".repeat(count)}<?xml", is_replaced: true)
      check_saving_over("out", "{" ".repeat(count)}{chart}", is_replaced: false)
    }
  })
}

test "whatever fails, the picture is the old one or the new one" with scenarios {
  with_tool(() => check_all_or_nothing("chart -o old.svg"))
}

// The small text under a split row's icons, as in "Social: 630 · Market: 1,685".
import ./amounts
import ./charts { Mistake, Part, Row, Series }
import ./lettering { Font, Paragraph, number_width }

// Any part of 0 is left out, so a row may have no caption.
pub fn caption_of(row: Row, parts: [Part]) -> Text {
  var entries = List<Text>()
  for at, number in row.parts {
    if number > 0 { entries.push("{parts[at].name}: {amounts.format(number)}") }
  }

  entries.join(" · ")
}

pub fn wrap(caption: Str, room: Int) -> Paragraph {
  Font.small.paragraph(caption, room, letters_keeping_colon)
}

// A word's letters, with the colon that ends it, if any, joined to the letter before.
fn letters_keeping_colon(word: Str) -> List<Str> {
  var letters = lettering.letters_of(word)
  if letters is [.., before, ":"] {
    ending = word.last_bytes(before.size + 1)
    letters.truncate(letters.size - 2)
    letters.push(ending)
  }

  letters
}

// A caption can wrap anywhere but in a number.
pub fn check_part_numbers(series: Series, room: Int) {
  claim succeeds == part_numbers_fit(series, room)

  for row in series.rows {
    for number in row.parts {
      if number > 0 and number_width(number) > room {
        fail Mistake {
          line: series.line,
          message: "{amounts.format(number)} is too wide to write under these icons: raise `width`",
        }
      }
    }
  }
}

pub spec fn part_numbers_fit(series: Series, room: Int) -> Bool {
  every row in series.rows {
    every number in row.parts { number == 0 or number_width(number) <= room }
  }
}

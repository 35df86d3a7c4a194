// Reads a printed sheet or hymn-book page back, as a singer would.
import ./drafts { Event }

// The findings that are listed below the music.
pub fn reasons(page: Str) -> List<Text> {
  page.lines().filter_map(line => line.strip_prefix("! ")).map(line => "{line}")
}

pub fn without_reasons(page: Str) -> Str { page.cut_text("\n! ").0 }

// All but the title's three lines and the findings.
pub fn music_lines(page: Str) -> List<Str> {
  page.split('\n').filter(line => not line.starts_with("! "))[3..]
}

pub const between_notes = " |:.,/SATB"

pub data Token { system: Int, column: Int, text: Text }

// Reads one row of every system, counting no room for a combining macron.
pub fn tokens(page: [Text], row: Int, separators: Str) -> List<Token> {
  var found = List<Token>()
  for system, text in page {
    var column = 0, is_new = true
    for char in (text.split('\n').get(row) else panic("a row is missing")).chars {
      is_separator = separators.chars.has(char)
      if not is_separator {
        if is_new { found.push(Token { system, column, text: "" }) }
        found[found.size - 1].text.push_char(char)
      }

      is_new = is_separator
      if char != '\u{304}' { column += 1 }
    }
  }

  found
}

// On a sheet, each system has nine rows and a blank line.
pub fn systems_in(text: Str) -> List<Text> {
  music_lines(text).chunks(10).map(rows => rows.join("\n"))
}

// Notes share a column if they begin together, and otherwise the earlier is printed first.
pub fn expect_in_time(everyone: [(Event, Token)]) {
  in_order = everyone.sorted_by(((event, _)) => (event.bar, event.time))
  for at in 1..in_order.size {
    (event, token) = in_order[at - 1]
    (next, its) = in_order[at]
    if (event.bar, event.time) == (next.bar, next.time) {
      expect (token.system, token.column) == (its.system, its.column)
    } else {
      expect (token.system, token.column) < (its.system, its.column)
    }
  }
}

// Each breath is one space after its mark and all of that mark's bare dashes, and there's no other.
pub fn expect_breaths(text: Str, voice: Int, events: [Event]) {
  page = systems_in(text)
  expect tokens(page, 2 + 2 * voice, " ").all(word => not word.text.has('/'))

  row = page.map(system => "{system.lines()[1 + 2 * voice][2..]}").join("")
  marks = row.split_in(ascii_set("|:.,")).map(mark => mark.trim()).filter(mark => mark != "")
  expect marks.size == events.size
  for at, event in events {
    expect marks[at].ends_with(" /") == event.has_breath
    shown = marks[at].trim_suffix(" /")
    expect shown == shown.trim()
    expect shown.replace(" -", "").trim() == event.sound.written()
  }
}

// Reads what's over each bar, which runs from its bar line to the next.
pub fn headings(page: [Text]) -> List<Text> {
  var found = List<Text>()
  for system in page {
    rows = system.lines()
    var start = 2
    for bar in rows[1].trim_suffix("|")[3..].split('|') {
      end = start + 1 + bar.size
      found.push(rows[0].pad_end(end)[start..end].trim())
      start = end
    }
  }

  found
}

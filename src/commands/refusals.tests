// Runs the commands on files that can't be read. A glottal stop or a long-vowel mark that's apart
// from its letter is in diacritics.tests.
import server/scenarios { CommandResult, run_command, write_file }
import ../helpers { hymn_txt }
import ../main { with_hymn }
import ./samples { Tune, late_entries, two_verses, unison }

test "check, sheet and book refuse the same hymns, and print no part of them" with scenarios {
  (file, text, reason) = each(
    ("alto.txt", "", "bar 1: there are no notes"),
    ("alto.txt", "d : r | m :  ", "bar 2: a note is missing (write 0 for a rest)"),
    ("bass.txt", "d.r.m", "bar 1: \"d.r.m\" doesn't divide a beat into halves, thirds or quarters"),
    ("hymn.txt", "title: Pese\n\nA-lo-fa", "the heading has no beats"),
  )
  with_hymn(late_entries, two_verses, () => {
    write_file("pese/{file}", text)
    refusal = CommandResult { exit_code: 2, stderr: "pese: {file}: {reason}\n" }
    expect run_command("check pese") == refusal
    expect run_command("sheet pese") == refusal
    expect run_command("book pese") == refusal
    expect run_command("sheet pese --no-punctuation") == refusal
    expect run_command("book pese --no-punctuation") == refusal
  })
}

test "check names the file that it can't read" with scenarios {
  with_hymn(late_entries, two_verses, () => {
    write_file("pese/bass.txt", "0 : 0 |: d.d : d")
    expect run_command("check pese") == CommandResult {
      exit_code: 2,
      stderr: "pese: bass.txt: bar 2: this |: has no :| of its own\n",
    }

    // An older encoding's long vowel is refused, since guessing could change it.
    write_file("pese/hymn.txt", concat(["title: Pese\nbeats: 2\n\nl", [0xe2]]))
    expect run_command("check pese")
      == CommandResult { exit_code: 2, stderr: "pese: hymn.txt: it isn't UTF-8 text\n" }
  })
}

test "a bar line that's missing at the end of a line is asked about" with scenarios {
  (file, text, reason) = each(
    ("tenor.txt", "| d : r | m : f\r\n  s : l | t : d' |\r\n", "\"f s\" isn't a note"),
    (
      "bass.txt",
      "| d : r | m : f._m\ns._f : l | t : d' |\n",
      "\"f._m s._f\" doesn't divide a beat into halves, thirds or quarters",
    ),
  )
  with_hymn(late_entries, two_verses, () => {
    write_file("pese/{file}", text)
    stderr = "pese: {file}: bar 2: {reason} (is a bar line missing?)\n"
    for command in ["check", "sheet", "book", "compare"] {
      expect run_command("{command} pese") == CommandResult { exit_code: 2, stderr }
    }
  })
}

test "notation that both readers refuse isn't called agreement" with scenarios {
  with_hymn(late_entries, two_verses, () => {
    write_file("pese/alto.txt", "d | \u{1b}[0m")
    expect run_command("compare pese") == CommandResult {
      exit_code: 2,
      stderr: "pese: alto.txt: bar 2: \"\u{fffd}[0m\" isn't a note\n",
    }
  })
}

test "compare refuses a note that neither reader knows" with scenarios {
  tune: Tune = [
    "| d : r | m : f |\n",
    "| d : r | m : x |\n",
    "| d : r | m : f |\n",
    "| d : r | m : f |\n",
  ]
  with_hymn(tune, hymn_txt("Ta-tou pe-se\n"), () => {
    expect run_command("compare pese")
      == CommandResult { exit_code: 2, stderr: "pese: alto.txt: bar 2: \"x\" isn't a note\n" }
  })
}

test "a chorus that's out of place is refused, with its line" with scenarios {
  (typed, reason) = each(
    (
      "Ta-tou\nTali:\nVi-ʻi\n",
      "line 5: Tali: or Chorus: goes on a line of its own, after a blank line",
    ),
    (
      "Ta-tou\n\nTali:\nVi-ʻi\n\nŌ mai\n\nTali:\nVi-ʻi\n",
      "line 11: a hymn can have only one chorus",
    ),
  )
  with_hymn(late_entries, hymn_txt(typed), () => {
    for command in ["check", "sheet", "book"] {
      expect run_command("{command} pese")
        == CommandResult { exit_code: 2, stderr: "pese: hymn.txt: {reason}\n" }
    }
  })
}

test "a verse's number is refused, with its line" with scenarios {
  reason = "leave out the number, as verses are numbered for you"
  tune = unison("| d : r : m : f |\n")
  with_hymn(tune, hymn_txt("Faʻa-fe-tai i\n\n2. Ta-tou pe-se\n", beats: 4), () => {
    for command in ["check pese", "book pese", "sheet pese --no-punctuation"] {
      expect run_command(command)
        == CommandResult { exit_code: 2, stderr: "pese: hymn.txt: line 6: {reason}\n" }
    }
  })
}

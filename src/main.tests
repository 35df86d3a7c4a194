// These tests run the real main, and the real Python, on a simulated machine.
import server/scenarios { CommandResult, run_command, write_file }
import ./drafts { Draft }
import ./findings
import ./helpers { hymn_txt }
import ./music { Voice }
import ./old_reader

// Runs the scene with this hymn in the folder `pese`. The tune has each voice's notation, from the
// soprano down, and `words` is the whole of hymn.txt.
fn with_hymn(tune: [Text], words: Str, scene: fn()) {
  scenarios.run(main, autostart: false, () => {
    write_hymn("pese", tune, words)
    scene()
  })
}

fn write_hymn(folder: Str, tune: [Text], words: Str) {
  write_file("{folder}/hymn.txt", words)
  for row, voice in Voice.all { write_file("{folder}/{voice.name}.txt", tune[row]) }
}

type Tune = List<Text>

fn unison(notation: Str) -> Tune { Voice.all.map(_ => "{notation}") }

// Each voice has three notes to sing, and the tenor and the bass come in late.
const late_entries: Tune = [
  "d : r | m : -",
  "s1 : l1._t1 | d : -",
  "0 : s.s | s : -",
  "0 : 0 | d.d : d",
]

// These fit late_entries.
const two_verses = hymn_txt("A-lo-fa\n\nʻIa mā-lō")

// One voice's notation, whose first section ends inside a bar, and words that fit it.
const two_sections = "| s | d : r : m | d : - / || s | m : r : r | d : - / ||\n"
const two_lines = hymn_txt("Le A-tu-a e\nʻIa vi-i-a ʻoe\n", beats: 3, pickup: 1)

// The lower voices come in late in the chorus.
const verse_and_chorus: Tune = [
  "| d : r | m : f | s._f : m / |\n| s : s | l : s / | f : r | m : d / ||\n",
  "| s1 : t1 | d : d | t1 : d / |\n| m : m | f : m / | r : t1 | d : s1 / ||\n",
  "| m : s | s : l | s : s / |\n| 0 : 0 | f : s / | l : s | s : m / ||\n",
  "| d : s1 | d : f1 | s1 : d / |\n| 0 : 0 | f1 : d / | f1 : s1 | s1 : d1 / ||\n",
]

// These fit verse_and_chorus.
const three_verses_and_chorus = """
  title: Pese
  key: G
  beats: 2

  Ta-tou pe-pe-se nei

  Tali:
  [SA] ʻIa vi-i-a
  [TB] Vi-ʻi
  A-le-lu-ia

  Le A-tu-a_ e

  Fa-ʻa-fe-tai ta\u{304}-tou

  """

const two_phrases: Tune = [
  "| d : r / | m : d / |\n",
  "| s1 : t1 / | d : s1 / |\n",
  "| m : s / | s : m / |\n",
  "| d : s1 / | d : d1 / |\n",
]

// Under two_phrases, the bass has a syllable too many in the chorus, and the tenor one too few in
// verse 2.
const verses_with_slips =
  hymn_txt("Ta-tou\n\n[SAB] Ō mai\n[T] Ō\n\nCHORUS:\n[SAT] Vi-ʻi\n[B] Vi-i-a\n")

// A phrase of four notes, and one of five.
const four_bars: Tune = [
  "| d : r | m : f / | s . f : m | r : d / |\n",
  "| s1 : t1 | d : d / | t1 . t1 : d | t1 : s1 / |\n",
  "| m : s | s : l / | s . s : s | f : m / |\n",
  "| d : s1 | d : f1 / | s1 . s1 : d | s1 : d1 / |\n",
]

test "compare says that the readers agree, or where they don't" with scenarios {
  with_hymn(late_entries, two_verses, () => {
    expect run_command("compare pese")
      == CommandResult { stdout: "pese: both readers find the same notes\n" }

    old_reader.OldReader.read.answer_next(:refused_at(2))
    expect run_command("compare pese") == CommandResult {
      exit_code: 1,
      stdout: "pese: soprano: the old reader stops at bar 2, but the new one reads it all\n",
    }
  })
}

test "notation that both readers refuse isn't called agreement" with scenarios {
  with_hymn(late_entries, two_verses, () => {
    write_file("pese/alto.txt", "d | \u{1b}[0m")
    expect run_command("compare pese") == CommandResult {
      exit_code: 2,
      stderr: "pese: alto.txt: bar 2: \"\u{fffd}[0m\" isn't a note\n",
    }
  })
}

test "a missing hymn doesn't stop the others" with scenarios {
  with_hymn(late_entries, two_verses, () => {
    expect run_command("compare lost pese") == CommandResult {
      exit_code: 2,
      stdout: "pese: both readers find the same notes\n",
      stderr: "lost: soprano.txt: no such file or folder\n",
    }
  })
}

test "check names a bar whose beats don't fit" with scenarios {
  with_hymn(late_entries, two_verses, () => {
    expect run_command("check pese/") == CommandResult { stdout: "pese/: everything fits\n" }
    write_file("pese/bass.txt", "0 | d.d : d")
    expect run_command("check pese") == CommandResult {
      exit_code: 1,
      stdout: "pese: bar 1, bass: 1 beat where there should be 2\n",
    }
  })
}

test "check names the file that it can't read" with scenarios {
  with_hymn(late_entries, two_verses, () => {
    write_file("pese/bass.txt", "0 : 0 |: d.d : d")
    expect run_command("check pese") == CommandResult {
      exit_code: 2,
      stderr: "pese: bass.txt: bar 2: this |: has no :| of its own\n",
    }

    // An older encoding's long vowel is refused, since guessing could change it.
    write_file("pese/hymn.txt", concat(["title: Pese\nbeats: 2\n\nl", [0xe2]]))
    expect run_command("check pese")
      == CommandResult { exit_code: 2, stderr: "pese: hymn.txt: it isn't UTF-8 text\n" }
  })
}

test "check names a bar whose words don't fit" with scenarios {
  with_hymn(late_entries, two_verses, () => {
    write_file("pese/tenor.txt", "0 : s | s : -")
    expect run_command("check pese") == CommandResult {
      exit_code: 1,
      stdout: """
        pese: bar 2, tenor: verse 1 has no note for "fa", in the phrase from bar 1
        pese: bar 2, tenor: verse 2 has no note for "lō", in the phrase from bar 1

        """,
    }
  })
}

test "a sheet lines up voices that enter one after another" with scenarios {
  with_hymn(late_entries, two_verses, () => {
    second = """
      Pese
      Verse 2, 2 beats in a bar

        1              2
      S |d   :r    -   |m    -   :-  |
         ʻIa  mā-       lō
      A |s1  :l1  ._t1 |d    -   :-  |
         ʻIa  mā-       lō
      T |0   :s   .s   |s    -   :-  |
              ʻIa  mā-  lō
      B |0   :0        |d   .d   :d  |
                        ʻIa  mā-  lō

      """
    expect run_command("sheet pese --verse 2") == CommandResult { stdout: second }
    first = run_command("sheet pese --verse 1").stdout
    expect run_command("sheet pese") == CommandResult { stdout: "{first}\n\n{second}" }
    expect run_command("sheet pese --verse 3")
      == CommandResult { exit_code: 2, stderr: "pese: there's no verse 3\n" }
  })
}

test "a sheet shows what doesn't fit, and the voices meet again at the next bar" with scenarios {
  with_hymn(late_entries, two_verses, () => {
    write_file("pese/soprano.txt", "d | m : -")
    write_file("pese/alto.txt", "d : r | m : f")
    expect run_command("sheet pese --verse 1") == CommandResult {
      exit_code: 1,
      stdout: """
        Pese
        Verse 1, 2 beats in a bar

          1 !           2 !
        S |d            |m    -   :-  |
           A-            lo-
        A |d  :r    -   |m    -   :f  |
           A-  lo-       fa        ?
        T |0  :s   .s   |s    -   :-  |
               A-   lo-  fa
        B |0  :0        |d   .d   :d  |
                         A-   lo-  fa

        ! bar 1, soprano: 1 beat where there should be 2
        ! bar 2, soprano: verse 1 has no note for "fa", in the phrase from bar 1
        ! bar 2, alto: verse 1 has no syllable for 1 note, in the phrase from bar 1

        """,
    }
  })
}

test "check, sheet and book name the same things, and exit alike" (draft: Draft) with scenarios {
  typed = draft.words() else return
  with_hymn(draft.tune(), typed, () => {
    var by_verse = List<List<Text>>()
    for verse in 1..=drafts.verse_count {
      sheet = run_command("sheet pese --verse {verse}")
      reasons =
        sheet.stdout.lines().filter_map(line => line.strip_prefix("! ")).map(line => "{line}")
      expect reasons.size == findings.expected(draft, verse).size
      expect sheet.exit_code == if reasons.is_empty() { 0 } else { 1 }
      by_verse.push(reasons)
    }

    checked = run_command("check pese")
    lines = checked.stdout.lines().map(line => "{line.trim_prefix("pese: ")}")
    shown = findings.listed_together(by_verse)
    if shown.is_empty() { expect lines == ["everything fits"] } else { expect lines == shown }
    expect checked.exit_code == if shown.is_empty() { 0 } else { 1 }

    page = run_command("book pese")
    expect page.stdout.lines().filter_map(line => line.strip_prefix("! ")).map(line => "{line}")
      == shown
    expect page.exit_code == checked.exit_code

    // check names the beats once, and each sheet names them again.
    for reasons in by_verse {
      expect reasons.filter(findings.is_about_beats) == shown.filter(findings.is_about_beats)
    }

    expect run_command("sheet pese").exit_code == checked.exit_code
  })
}

test "sheet exits with 1 if any verse that it prints doesn't fit" with scenarios {
  with_hymn(late_entries, hymn_txt("A-lo\n\nʻIa mā-lō"), () => {
    expect run_command("sheet pese").exit_code == 1
    expect run_command("sheet pese --verse 2").exit_code == 0
  })
}

test "check, sheet and book refuse the same hymns, and print no part of them" with scenarios {
  (file, text, reason) = each(
    ("alto.txt", "", "bar 1: there are no notes"),
    ("alto.txt", "d : r | m :  ", "bar 2: a note is missing (write 0 for a rest)"),
    ("bass.txt", "d.r.m", "bar 1: \"d.r.m\" doesn't divide a beat into halves, thirds or quarters"),
    ("hymn.txt", "title: Pese\n\nA-lo-fa", "the heading has no beats"),
  )
  with_hymn(late_entries, two_verses, () => {
    write_file("pese/{file}", text)
    refusal = CommandResult { exit_code: 2, stderr: "pese: {file}: {reason}\n" }
    expect run_command("check pese") == refusal
    expect run_command("sheet pese") == refusal
    expect run_command("book pese") == refusal
    expect run_command("sheet pese --no-punctuation") == refusal
    expect run_command("book pese --no-punctuation") == refusal
  })
}

test "each long vowel and glottal stop is printed as it was typed" with scenarios {
  stop = each("ʻ", "ʼ", "'", "‘", "’", "`")
  vowels = each("āēīōū", "ĀĒĪŌŪ", "âêîôû", "a\u{304}e\u{304}i\u{304}o\u{304}u\u{304}")
  word = "{stop}{vowels}{stop}"
  lines = "{word}\n|: [SATB] {word}-{word} :|"
  with_hymn(late_entries, "title: {word}\nbeats: 2\n\n{lines}", () => {
    page = run_command("sheet pese").stdout.lines().map(line => line.words().list().join(" "))
    expect page[0] == word
    for row in [5, 7, 9, 11] { expect page[row] == "{word} {word}- {word}" }
    expect run_command("check pese").stdout.count("has no note for \"{word}- {word}\"") == 4
  })
}

test "compare gives Python each voice's own notation" with scenarios {
  with_hymn(late_entries, two_verses, () => {
    write_file("pese/bass.txt", "d /")
    expect run_command("compare pese").exit_code == 0
    expect old_reader.OldReader.read.calls.map(call => call.args.notation)
      == ["d : r | m : -", "s1 : l1._t1 | d : -", "0 : s.s | s : -", "d /"]
  })
}

test "--width sets where the page breaks" with scenarios {
  with_hymn(late_entries, two_verses, () => {
    expect run_command("sheet pese --verse 2 --width 32").stdout.count("S |") == 1
    expect run_command("sheet pese --verse 2 --width 31").stdout.count("S |") == 2
    expect run_command("sheet pese --width 0").exit_code == 2
    expect run_command("book pese --width 0").exit_code == 2
  })
}

test "a bar line that's missing at the end of a line is asked about" with scenarios {
  (file, text, reason) = each(
    ("tenor.txt", "| d : r | m : f\r\n  s : l | t : d' |\r\n", "\"f s\" isn't a note"),
    (
      "bass.txt",
      "| d : r | m : f._m\ns._f : l | t : d' |\n",
      "\"f._m s._f\" doesn't divide a beat into halves, thirds or quarters",
    ),
  )
  with_hymn(late_entries, two_verses, () => {
    write_file("pese/{file}", text)
    stderr = "pese: {file}: bar 2: {reason} (is a bar line missing?)\n"
    for command in ["check", "sheet", "book", "compare"] {
      expect run_command("{command} pese") == CommandResult { exit_code: 2, stderr }
    }
  })
}

test "a double bar may divide a bar, and both readers agree on it" with scenarios {
  with_hymn(unison(two_sections), two_lines, () => {
    expect run_command("check pese") == CommandResult { stdout: "pese: everything fits\n" }
    expect run_command("compare pese")
      == CommandResult { stdout: "pese: both readers find the same notes\n" }
  })
}

test "a voice without the double bar is named" with scenarios {
  with_hymn(unison(two_sections), two_lines, () => {
    write_file("pese/alto.txt", two_sections.replace("|| s", "|\n| s"))
    write_file("pese/tenor.txt", two_sections.replace("|| s", "||\n| s"))
    expect run_command("check pese") == CommandResult {
      exit_code: 1,
      stdout: """
        pese: bar 3, alto: 2 beats, and nothing across a repeat sign or a double bar makes it up to 3
        pese: bar 4, alto: 1 beat, and nothing across a repeat sign or a double bar makes it up to 3

        """,
    }
  })
}

test "both halves are named if a double bar's don't make a full bar" with scenarios {
  with_hymn(unison(two_sections), two_lines, () => {
    write_file("pese/bass.txt", two_sections.replace("|| s", "|| s : -"))
    expect run_command("check pese") == CommandResult {
      exit_code: 1,
      stdout: """
        pese: bar 3, bass: 2 beats, and nothing across a repeat sign or a double bar makes it up to 3
        pese: bar 4, bass: 2 beats where there should be 1

        """,
    }
  })
}

test "a sheet shows each breath, and numbers both halves of a divided bar" with scenarios {
  tune: Tune = [
    two_sections,
    "| m | s1 : t1 : d | s1 : - / || m | d : t1 : t1 | s1 : - / ||\n",
    "| s | m : f : s | m : - / || s | s : f : f | m : - / ||\n",
    "| d | d : s1 : s1 | d1 : - / || d | d : s1 : s1 | d1 : - / ||\n",
  ]
  with_hymn(tune, two_lines, () => {
    expect run_command("sheet pese") == CommandResult {
      stdout: """
        Pese
        Verse 1, 3 beats in a bar

          1   2            3        4    5            6
        S |s  |d  :r   :m  |d  :- / |s   |m   :r  :r  |d   :- / |
           Le  A-  tu-  a   e        ʻIa  vi-  i-  a   ʻoe
        A |m  |s1 :t1  :d  |s1 :- / |m   |d   :t1 :t1 |s1  :- / |
           Le  A-  tu-  a   e        ʻIa  vi-  i-  a   ʻoe
        T |s  |m  :f   :s  |m  :- / |s   |s   :f  :f  |m   :- / |
           Le  A-  tu-  a   e        ʻIa  vi-  i-  a   ʻoe
        B |d  |d  :s1  :s1 |d1 :- / |d   |d   :s1 :s1 |d1  :- / |
           Le  A-  tu-  a   e        ʻIa  vi-  i-  a   ʻoe

        """,
    }
  })
}

test "a breath waits for its note's last bare dash, but a rest has none" with scenarios {
  tune: Tune = [
    "| d : r / | m : d |\n",
    "| s1 : t1._s1 / | d : s1 |\n",
    "| m : s /.0 | s : m |\n",
    "| 0 : 0 / | d : d1 |\n",
  ]
  with_hymn(tune, hymn_txt("[SAT] Ta-tou\n[SAT] ō mai\n[B] Ō mai\n"), () => {
    expect run_command("sheet pese") == CommandResult {
      stdout: """
        Pese
        Verse 1, 2 beats in a bar

          1                2
        S |d   :r    - /   |m :d   |
           Ta-  tou         ō  mai
        A |s1  :t1  ._s1 / |d :s1  |
           Ta-  tou         ō  mai
        T |m   :s / .0     |s :m   |
           Ta-  tou         ō  mai
        B |0   :0 /        |d :d1  |
                            Ō  mai

        """,
    }
  })
}

test "a verse's sheet has the chorus after its own words" with scenarios {
  with_hymn(verse_and_chorus, three_verses_and_chorus, () => {
    expect run_command("sheet pese --verse 2") == CommandResult {
      stdout: """
        Pese
        Verse 2, key G, 2 beats in a bar

          1       2        3            4         5         6        7
        S |d  :r  |m   :f  |s  ._f :m / |s   :s   |l   :s / |f  :r   |m   :d /  |
           Le  A-  tu-  a   _       e    ʻIa  vi-  i-   a    A-  le-  lu-  ia
        A |s1 :t1 |d   :d  |t1  -  :d / |m   :m   |f   :m / |r  :t1  |d   :s1 / |
           Le  A-  tu-  a   _       e    ʻIa  vi-  i-   a    A-  le-  lu-  ia
        T |m  :s  |s   :l  |s   -  :s / |0   :0   |f   :s / |l  :s   |s   :m /  |
           Le  A-  tu-  a   _       e              Vi-  ʻi   A-  le-  lu-  ia
        B |d  :s1 |d   :f1 |s1  -  :d / |0   :0   |f1  :d / |f1 :s1  |s1  :d1 / |
           Le  A-  tu-  a   _       e              Vi-  ʻi   A-  le-  lu-  ia

        """,
    }

    expect run_command("sheet pese --verse 4")
      == CommandResult { exit_code: 2, stderr: "pese: there's no verse 4\n" }
  })
}

test "a chorus that's out of place is refused, with its line" with scenarios {
  (typed, reason) = each(
    (
      "Ta-tou\nTali:\nVi-ʻi\n",
      "line 5: Tali: or Chorus: goes on a line of its own, after a blank line",
    ),
    (
      "Ta-tou\n\nTali:\nVi-ʻi\n\nŌ mai\n\nTali:\nVi-ʻi\n",
      "line 11: a hymn can have only one chorus",
    ),
  )
  with_hymn(late_entries, hymn_txt(typed), () => {
    for command in ["check", "sheet", "book"] {
      expect run_command("{command} pese")
        == CommandResult { exit_code: 2, stderr: "pese: hymn.txt: {reason}\n" }
    }
  })
}

// The end of the draft's second verse is the chorus. It fits after the rest of that verse, and
// comes too late or too early after the others.
test "a chorus typed once gives the same sheets as one typed in every verse" (
  draft: Draft,
  cut: u8,
  place: u8,
) with scenarios {
  typed = draft.words() else return
  [heading, first, second] = typed.trim().split_text("\n\n").list() else panic("it has two verses")
  (opening, chorus) = cut_outside_repeat(second, cut)
  verses: List<Text> = [opening, first, "ʻo"]
  var blocks = copy verses
  blocks.insert(Int(place) % 4, "Tali:\n{chorus}")
  with_hymn(draft.tune(), "{heading}\n\n{blocks.join("\n\n")}", () => {
    typed_once = run_command("sheet pese")
    expect typed_once.exit_code != 2

    retyped = verses.map(verse => "{verse}\n{chorus}")
    write_file("pese/hymn.txt", "{heading}\n\n{retyped.join("\n\n")}")
    expect run_command("sheet pese") == typed_once
  })
}

// Cuts a verse's lines in two. If they can't be cut, they're all in the second part.
fn cut_outside_repeat(verse: Str, choice: Int) -> (Text, Text) {
  lines = verse.lines()
  var cuts = List<Int>()
  for at in 1..lines.size {
    before = lines[..at].join("\n")
    if before.count("|:") == before.count(":|") { cuts.push(at) }
  }

  if cuts.is_empty() { return ("ʻo", verse) }
  at = cuts[choice % cuts.size]
  (lines[..at].join("\n"), lines[at..].join("\n"))
}

test "check lists a slip in the chorus once, and a sheet names its own verse" with scenarios {
  with_hymn(two_phrases, verses_with_slips, () => {
    expect run_command("check pese") == CommandResult {
      exit_code: 1,
      stdout: """
        pese: bar 2, bass: each verse has no note for "a"
        pese: bar 1, tenor: verse 2 has no syllable for 1 note

        """,
    }

    expect run_command("sheet pese --verse 1").stdout
      .ends_with("\n\n! bar 2, bass: verse 1 has no note for \"a\"\n")
  })
}

test "the book stacks the verses, and prints the chorus once for each group" with scenarios {
  with_hymn(verse_and_chorus, three_verses_and_chorus, () => {
    expect run_command("book pese --width 44") == CommandResult {
      stdout: """
        Pese
        3 verses, key G, 2 beats in a bar

          1         2         3
        S |d   :r   |m   :f   |s   ._f :m / |
        A |s1  :t1  |d   :d   |t1   -  :d / |
        T |m   :s   |s   :l   |s    -  :s / |
        B |d   :s1  |d   :f1  |s1   -  :d / |
        1  Ta-  tou  pe-  pe-  se       nei
        2  Le   A-   tu-  a    _        e
        3  Fa-  ʻa-  fe-  tai  ta\u{304}-      tou

          4         5         6        7
        S |s   :s   |l   :s / |f  :r   |m   :d /  |
        A |m   :m   |f   :m / |r  :t1  |d   :s1 / |
           ʻIa  vi-  i-   a    A-  le-  lu-  ia
        T |0   :0   |f   :s / |l  :s   |s   :m /  |
        B |0   :0   |f1  :d / |f1 :s1  |s1  :d1 / |
                     Vi-  ʻi   A-  le-  lu-  ia

        """,
    }
  })
}

test "in the book, a voice with no words doesn't read another's" with scenarios {
  tune: Tune = [
    "| d : r | m : - / |\n",
    "| s1 : - . t1 | d : - / |\n",
    "| 0 : 0 | 0 : 0 / |\n",
    "| d : s1 | d1 : - / |\n",
  ]
  verses = "[SAB] Ō mai ia\n\n[SA] Lē A-lo\n[B] Ō mai ia\n"
  with_hymn(tune, hymn_txt(verses), () => {
    expect run_command("book pese") == CommandResult {
      stdout: """
        Pese
        2 verses, 2 beats in a bar

          1             2
        S |d  :r    -   |m  :- / |
        1  Ō   mai       ia
        2  Lē  A-        lo
        A |s1 :-   .t1  |d  :- / |
        1  Ō        mai  ia
        2  Lē       A-   lo
        T |0  :0        |0  :0 / |

        B |d  :s1   -   |d1 :- / |
           Ō   mai       ia

        """,
    }
  })
}

test "the book shows what doesn't fit in any verse" with scenarios {
  with_hymn(two_phrases, verses_with_slips, () => {
    expect run_command("book pese") == CommandResult {
      exit_code: 1,
      stdout: """
        Pese
        2 verses, 2 beats in a bar

          1 !        2 !
        S |d   :r /  |m   :d /  |
        A |s1  :t1 / |d   :s1 / |
        1  Ta-  tou   Vi-  ʻi
        2  Ō    mai   Vi-  ʻi
        T |m   :s /  |s   :m /  |
        1  Ta-  tou   Vi-  ʻi
        2  Ō    ?     Vi-  ʻi
        B |d   :s1 / |d   :d1 / |
        1  Ta-  tou   Vi-  i-
        2  Ō    mai   Vi-  i-

        ! bar 2, bass: each verse has no note for "a"
        ! bar 1, tenor: verse 2 has no syllable for 1 note

        """,
    }
  })
}

test "the book's margin widens for a tenth verse" with scenarios {
  verses = "Ta-tou,Ō mai,Le-lei,Ie-sū,Tu-pu,Ta-mā,A-lo,ʻOe lo,Pe-se,O-la\n".replace(",", "\n\n")
  with_hymn(unison("| d : r / |: m : d / :|\n"), hymn_txt("tali:\nVi-ʻi :|\n\n{verses}"), () => {
    expect run_command("book pese --width 26") == CommandResult {
      stdout: """
        Pese
        10 verses, 2 beats in a bar

           1         2
        S  |d   :r / |m   :d / |
        A  |d   :r / |m   :d / |
        T  |d   :r / |m   :d / |
        B  |d   :r / |m   :d / |
        1   Ta-  tou  Vi-  ʻi
        2   Ō    mai  Vi-  ʻi
        3   Le-  lei  Vi-  ʻi
        4   Ie-  sū   Vi-  ʻi
        5   Tu-  pu   Vi-  ʻi
        6   Ta-  mā   Vi-  ʻi
        7   A-   lo   Vi-  ʻi
        8   ʻOe  lo   Vi-  ʻi
        9   Pe-  se   Vi-  ʻi
        10  O-   la   Vi-  ʻi

           2 (again)
        S  |m   :d / |
        A  |m   :d / |
        T  |m   :d / |
        B  |m   :d / |
            Vi-  ʻi

        """,
    }

    expect run_command("book pese --width 24").stdout.contains("S  |d   :r / |m   :d / |\n")
    expect run_command("book pese --width 23").stdout.contains("S  |d   :r / |\n")
  })
}

test "the book of one verse has no numbers, and voices that rest share an empty row"
    with scenarios {
  with_hymn(["d : r", "d : r", "0 : 0", "0 : 0"], hymn_txt("[SA] Ō mai"), () => {
    expect run_command("book pese") == CommandResult {
      stdout: """
        Pese
        1 verse, 2 beats in a bar

          1
        S |d :r   |
        A |d :r   |
           Ō  mai
        T |0 :0   |
        B |0 :0   |


        """,
    }
  })
}

test "--no-punctuation prints a sheet's words bare, and its title as typed" with scenarios {
  words = "title: “Ō mai, ia!”\nkey: G\nbeats: 2\n\n“Ō mai, ia: ʻOe?”\n(A-le-lu_, ia!)\n"
  with_hymn(four_bars, words, () => {
    expect run_command("sheet pese --no-punctuation") == CommandResult {
      stdout: """
        “Ō mai, ia!”
        Verse 1, key G, 2 beats in a bar

          1        2         3            4
        S |d  :r   |m  :f /  |s  .f   :m  |r  :d /  |
           Ō   mai  ia  ʻOe   A-  le-  lu  _   ia
        A |s1 :t1  |d  :d /  |t1 .t1  :d  |t1 :s1 / |
           Ō   mai  ia  ʻOe   A-  le-  lu  _   ia
        T |m  :s   |s  :l /  |s  .s   :s  |f  :m /  |
           Ō   mai  ia  ʻOe   A-  le-  lu  _   ia
        B |d  :s1  |d  :f1 / |s1 .s1  :d  |s1 :d1 / |
           Ō   mai  ia  ʻOe   A-  le-  lu  _   ia

        """,
    }
  })
}

test "rows that differ only in punctuation are printed once when they're bare" with scenarios {
  words = hymn_txt("Ta-tou, pe-se;\n\nTali:\n[SA] A-le-lu-i-a!\n[TB] A-le-lu-i-a.\n\nLe A-lo… e,\n")
  with_hymn(four_bars, words, () => {
    expect run_command("book pese --no-punctuation") == CommandResult {
      stdout: """
        Pese
        2 verses, 2 beats in a bar

          1         2          3             4
        S |d   :r   |m   :f /  |s  .f   :m   |r  :d /  |
        A |s1  :t1  |d   :d /  |t1 .t1  :d   |t1 :s1 / |
        T |m   :s   |s   :l /  |s  .s   :s   |f  :m /  |
        B |d   :s1  |d   :f1 / |s1 .s1  :d   |s1 :d1 / |
        1  Ta-  tou  pe-  se    A-  le-  lu-  i-  a
        2  Le   A-   lo   e     A-  le-  lu-  i-  a

        """,
    }

    expect run_command("book pese") == CommandResult {
      stdout: """
        Pese
        2 verses, 2 beats in a bar

          1          2          3             4
        S |d   :r    |m   :f /  |s  .f   :m   |r  :d /  |
        A |s1  :t1   |d   :d /  |t1 .t1  :d   |t1 :s1 / |
        1  Ta-  tou,  pe-  se;   A-  le-  lu-  i-  a!
        2  Le   A-    lo…  e,    A-  le-  lu-  i-  a!
        T |m   :s    |s   :l /  |s  .s   :s   |f  :m /  |
        B |d   :s1   |d   :f1 / |s1 .s1  :d   |s1 :d1 / |
        1  Ta-  tou,  pe-  se;   A-  le-  lu-  i-  a.
        2  Le   A-    lo…  e,    A-  le-  lu-  i-  a.

        """,
    }
  })
}

test "a system has as many bars as fit with bare words" with scenarios {
  with_hymn(four_bars, hymn_txt("\"Ta-tou,\" pe-se;\n\"A-le-lu-i-a!\"\n"), () => {
    expect run_command("book pese --width 40 --no-punctuation") == CommandResult {
      stdout: """
        Pese
        1 verse, 2 beats in a bar

          1         2          3
        S |d   :r   |m   :f /  |s  .f   :m   |
        A |s1  :t1  |d   :d /  |t1 .t1  :d   |
        T |m   :s   |s   :l /  |s  .s   :s   |
        B |d   :s1  |d   :f1 / |s1 .s1  :d   |
           Ta-  tou  pe-  se    A-  le-  lu-

          4
        S |r  :d /  |
        A |t1 :s1 / |
        T |f  :m /  |
        B |s1 :d1 / |
           i-  a

        """,
    }
  })
}

test "bare words keep the ? of a missing syllable, and findings quote them as typed"
    with scenarios {
  with_hymn(two_phrases, hymn_txt("[SAB] Ō mai?\n[T] Ō?\n[SAT] Vi-ʻi!\n[B] Vi-i-a!”\n"), () => {
    expect run_command("book pese --no-punctuation") == CommandResult {
      exit_code: 1,
      stdout: """
        Pese
        1 verse, 2 beats in a bar

          1 !       2 !
        S |d  :r /  |m   :d /  |
        A |s1 :t1 / |d   :s1 / |
           Ō   mai   Vi-  ʻi
        T |m  :s /  |s   :m /  |
           Ō   ?     Vi-  ʻi
        B |d  :s1 / |d   :d1 / |
           Ō   mai   Vi-  i-

        ! bar 1, tenor: verse 1 has no syllable for 1 note
        ! bar 2, bass: verse 1 has no note for "a!”"

        """,
    }
  })
}

test "punctuation that stands alone goes too, but a dash between syllables stays" with scenarios {
  with_hymn(two_phrases, hymn_txt("… Ie–sū ;\n¡E, (lo)*\n"), () => {
    expect run_command("sheet pese --no-punctuation --verse 1") == CommandResult {
      stdout: """
        Pese
        Verse 1, 2 beats in a bar

          1          2
        S |d   :r /  |m :d /  |
           Ie–  sū    E  lo
        A |s1  :t1 / |d :s1 / |
           Ie–  sū    E  lo
        T |m   :s /  |s :m /  |
           Ie–  sū    E  lo
        B |d   :s1 / |d :d1 / |
           Ie–  sū    E  lo

        """,
    }
  })
}

test "check and compare don't take --no-punctuation" with scenarios {
  with_hymn(late_entries, two_verses, () => {
    refusal = run_command("{each("check", "compare")} pese --no-punctuation")
    expect refusal.exit_code == 2 and refusal.stdout == ""
    expect refusal.stderr.contains("no-punctuation")
  })
}

test "--no-punctuation leaves each long vowel and glottal stop as it was typed" with scenarios {
  stop = each("ʻ", "ʼ", "'", "‘", "’", "`")
  command = each("sheet", "book")

  // Only a single quote may stand between hyphens.
  divided = if stop is "ʻ" | "ʼ" | "`" { "fa{stop}-" } else { "fa-{stop}-" }
  typed = "“{stop}Ō, fa{stop}a-lo\u{304} e!”\n({stop}ia) {divided}a, lē{stop} e."
  with_hymn(four_bars, hymn_txt(typed), () => {
    page = run_command("{command} pese --no-punctuation").stdout
    expect page.lines().last()?.words().list().join(" ")
      == "{stop}Ō fa{stop}a- lo\u{304} e {stop}ia {divided} a lē{stop} e"
  })
}

test "--no-punctuation keeps the marks that look like a single quote or a macron" with scenarios {
  tune = unison("| d : r : m : f / | s : f : m : d |\n")
  with_hymn(tune, hymn_txt("‛O Fa′a-fe-ta‾i,\nꞌIa ta\u{304}ʻ-u, e!′\n", beats: 4), () => {
    expect run_command("book pese --no-punctuation") == CommandResult {
      stdout: """
        Pese
        1 verse, 4 beats in a bar

          1                     2
        S |d  :r     :m   :f /  |s   :f    :m :d |
        A |d  :r     :m   :f /  |s   :f    :m :d |
        T |d  :r     :m   :f /  |s   :f    :m :d |
        B |d  :r     :m   :f /  |s   :f    :m :d |
           ‛O  Fa′a-  fe-  ta‾i  ꞌIa  ta\u{304}ʻ-  u  e

        """,
    }
  })
}

test "a mark that's apart from its letter is refused, with its line" with scenarios {
  line = each("Ie-su,ʻ O le", "o_ʻ a-va", "Fa-ʻ a-fe-tai", "fa-ʻ-a", "le ꞌ a-va", "ma-\u{304}lo")
  reason = "a glottal stop or a long-vowel mark stands apart from its letter"
  with_hymn(unison("| d : r : m : f |\n"), hymn_txt("Ta-tou\n{line}\n", beats: 4), () => {
    for command in ["check pese", "book pese", "sheet pese --no-punctuation"] {
      expect run_command(command)
        == CommandResult { exit_code: 2, stderr: "pese: hymn.txt: line 5: {reason}\n" }
    }
  })
}

test "a missing bar line is named where it is and where its voice ends" with scenarios {
  tune = unison("| s | d:r:m:f | d:r:m:f | d:-:- || s | d:r:m:f | d:-:- |\n")
  words = hymn_txt("Fa-ʻa-fe-tai i le A-tu-a e\nʻIa vi-i-a pe-a\n", beats: 4, pickup: 1)
  with_hymn(tune, words, () => {
    write_file("pese/soprano.txt", "| s | d:r:m:f : d:r:m:f | d:-:- || s | d:r:m:f | d:-:- |\n")
    expect run_command("check pese") == CommandResult {
      exit_code: 1,
      stdout: """
        pese: bar 2, soprano: 8 beats where there should be 4
        pese: bar 6, soprano: ends 1 bar before the alto

        """,
    }
  })
}

test "a missing bar line before a repeat doesn't make the repeats differ" with scenarios {
  tune = unison("| d:r | m:f |: s:s | [1 l:s :| [2 r:d ||\n")
  with_hymn(tune, hymn_txt("Ta-tou pe-se\n|: A-le-lu-ia :|\n"), () => {
    write_file("pese/tenor.txt", "| d:r : m:f |: s:s | [1 l:s :| [2 r:d ||\n")
    expect run_command("check pese") == CommandResult {
      exit_code: 1,
      stdout: """
        pese: bar 1, tenor: 4 beats where there should be 2
        pese: bar 4, tenor: ends 1 bar before the soprano

        """,
    }
  })
}

test "a good bar isn't told to change after a slip in a repeat sign" with scenarios {
  tune = unison("| s | d:r:m:f | d:-:- :| s | d:r:m:f | d:-:- ||\n")
  words = hymn_txt("|: Le A-tu-a le-lei :|\nʻIa vi-i-a pe-a\n", beats: 4, pickup: 1)
  with_hymn(tune, words, () => {
    write_file("pese/soprano.txt", "| s | d:r:m:f | d:-:- | s | d:r:m:f | d:-:- ||\n")
    expect run_command("check pese") == CommandResult {
      exit_code: 1,
      stdout: """
        pese: bar 3, soprano: 3 beats, and nothing across a repeat sign or a double bar makes it up to 4
        pese: bar 4, soprano: 1 beat, and nothing across a repeat sign or a double bar makes it up to 4
        pese: bar 4, soprano: the repeats differ, as the alto is at bar 1 (again)
        pese: bar 6, soprano: verse 1 has no note for "ʻIa vi- i- a pe- a", in the phrase from bar 1

        """,
    }
  })
}

test "a verse's number is refused, with its line" with scenarios {
  reason = "leave out the number, as verses are numbered for you"
  tune = unison("| d : r : m : f |\n")
  with_hymn(tune, hymn_txt("Faʻa-fe-tai i\n\n2. Ta-tou pe-se\n", beats: 4), () => {
    for command in ["check pese", "book pese", "sheet pese --no-punctuation"] {
      expect run_command(command)
        == CommandResult { exit_code: 2, stderr: "pese: hymn.txt: line 6: {reason}\n" }
    }
  })
}

test "halves, thirds and quarters line up, each time through a repeat" with scenarios {
  tune: Tune = [
    "|: d,r,m : f | [1 s : s / :| [2 r : d / ||\n",
    "|: s1.s1 : d.,d | [1 t1 : t1 / :| [2 t1 : s1 / ||\n",
    "|: m,m.s : l | [1 s : r / :| [2 f : m / ||\n",
    "|: d.d,d : f1 | [1 s1 : s1 / :| [2 s1 : d1 / ||\n",
  ]
  with_hymn(tune, "title: Pese\nkey: F\nbeats: 2\n\n|: A-le-lu-ia, ō mai :|\n", () => {
    expect run_command("sheet pese --width 50") == CommandResult {
      stdout: """
        Pese
        Verse 1, key F, 2 beats in a bar

          1
        S |d   -   ,r    -   ,m    -   :f    -  -   |
           A-       le-       lu-       ia,
        A |s1  -    -   .s1   -    -   :d   .- ,d   |
           A-            le-            lu-     ia,
        T |m  ,m    -   .s    -    -   :l    -  -   |
           A-  le-       lu-            ia,
        B |d   -    -   .d    -   ,d   :f1   -  -   |
           A-            le-       lu-  ia,

          2
        S |s  :s /  |
           ō   mai
        A |t1 :t1 / |
           ō   mai
        T |s  :r /  |
           ō   mai
        B |s1 :s1 / |
           ō   mai

          1 (again)
        S |d   -   ,r    -   ,m    -   :f    -  -   |
           A-       le-       lu-       ia,
        A |s1  -    -   .s1   -    -   :d   .- ,d   |
           A-            le-            lu-     ia,
        T |m  ,m    -   .s    -    -   :l    -  -   |
           A-  le-       lu-            ia,
        B |d   -    -   .d    -   ,d   :f1   -  -   |
           A-            le-       lu-  ia,

          3
        S |r  :d /  |
           ō   mai
        A |t1 :s1 / |
           ō   mai
        T |f  :m /  |
           ō   mai
        B |s1 :d1 / |
           ō   mai

        """,
    }
  })
}

test "a voice without the repeat is printed beside the others, under both bars' numbers"
    with scenarios {
  tune: Tune = [
    "|: d : r / :| m : d / |\n",
    "|: d : r / :| m : d / |\n",
    "|: d : r / :| m : d / |\n",
    "| d : s1 / | d : d1 / |\n",
  ]
  with_hymn(tune, hymn_txt("Ta-tou\n[SAT] Ta-tou\nō mai\n"), () => {
    expect run_command("sheet pese") == CommandResult {
      exit_code: 1,
      stdout: """
        Pese
        Verse 1, 2 beats in a bar

          1          1 (again)/2 ! 2
        S |d   :r /  |d   :r /     |m :d / |
           Ta-  tou   Ta-  tou      ō  mai
        A |d   :r /  |d   :r /     |m :d / |
           Ta-  tou   Ta-  tou      ō  mai
        T |d   :r /  |d   :r /     |m :d / |
           Ta-  tou   Ta-  tou      ō  mai
        B |d   :s1 / |d   :d1 /    |       |
           Ta-  tou   ō    mai

        ! bar 2, bass: the repeats differ, as the soprano is at bar 1 (again)

        """,
    }
  })
}

test "repeats are set against the highest voice that's still compared" with scenarios {
  tune: Tune = [
    "| d:r:- | m:f |: s:s :| r:d |\n",
    "| d:r |: s:s :| r:d |\n",
    "| d:r | m:f |: s:s :| r:d |\n",
    "| d:r | m:f |: s:s :| r:d |\n",
  ]
  with_hymn(tune, hymn_txt("Ta-tou\n[STB] pe-se\n|: Vi-ʻi :|\nō mai\n"), () => {
    expect run_command("check pese") == CommandResult {
      exit_code: 1,
      stdout: """
        pese: bar 1, soprano: 3 beats where there should be 2
        pese: bar 2 (again), alto: the repeats differ, as the tenor is at bar 3

        """,
    }
  })
}

test "a bar is set against the same written bar, though the repeats differ" with scenarios {
  tune: Tune = [
    "| s | d:- || s | d:-:- |\n",
    "| s | d:- :| s | d:- |\n",
    "| s | d:- :| s | d:- |\n",
    "| s | d:- :| s | d:- |\n",
  ]
  with_hymn(tune, hymn_txt("Ta-tou\n[ATB] Ta-tou\nō mai\n", beats: 3, pickup: 1), () => {
    expect run_command("check pese") == CommandResult {
      exit_code: 1,
      stdout: """
        pese: bar 3, soprano: the repeats differ, as the alto is at bar 1 (again)
        pese: bar 4, soprano: 3 beats where the alto has 2

        """,
    }
  })
}

test "check goes on past a hymn that it can't read, and exits with the worst code" with scenarios {
  tune: Tune = [
    "| d : r | m : f |\n",
    "| - : r | m : f |\n",
    "| d : r | m : f |\n",
    "| d : 0 | _m : f |\n",
  ]
  with_hymn(tune, hymn_txt("[ST] Ta-tou pe-se\n[A] ō mai ia\n[B] ō mai\n"), () => {
    write_hymn("lelei", unison("| d : r |\n"), hymn_txt("Ta-tou\n"))
    expect run_command("check pese leiloa lelei") == CommandResult {
      exit_code: 2,
      stdout: """
        pese: bar 1, alto: there's no note for - to hold (write 0 for a rest)
        pese: bar 2, bass: verse 1 has no syllable for _ to carry, since the voice was silent
        lelei: everything fits

        """,
      stderr: "leiloa: hymn.txt: no such file or folder\n",
    }
  })
}

test "a bare page keeps each quote that touches its word, and a bar too wide for the page"
    with scenarios {
  tune = unison("| d : r : m : f / | s : f : m : d |\n")
  with_hymn(tune, hymn_txt("‘‘Ia Ie-su,’ O\nfa-'-a-ta‾′ le\n", beats: 4), () => {
    expect run_command("book pese --no-punctuation --width 10") == CommandResult {
      stdout: """
        Pese
        1 verse, 4 beats in a bar

          1
        S |d   :r   :m  :f / |
        A |d   :r   :m  :f / |
        T |d   :r   :m  :f / |
        B |d   :r   :m  :f / |
           ‘Ia  Ie-  su  O

          2
        S |s     :f  :m   :d  |
        A |s     :f  :m   :d  |
        T |s     :f  :m   :d  |
        B |s     :f  :m   :d  |
           fa-'-  a-  ta‾  le

        """,
    }
  })
}

test "a long-vowel mark that stands alone is refused" with scenarios {
  with_hymn(unison("| d : r : m : f |\n"), hymn_txt("Ta-tou ¯ pe-se\n", beats: 4), () => {
    expect run_command("sheet pese") == CommandResult {
      exit_code: 2,
      stderr: "pese: hymn.txt: line 4: a glottal stop or a long-vowel mark stands apart from its letter\n",
    }
  })
}

test "compare refuses a note that neither reader knows" with scenarios {
  tune: Tune = [
    "| d : r | m : f |\n",
    "| d : r | m : x |\n",
    "| d : r | m : f |\n",
    "| d : r | m : f |\n",
  ]
  with_hymn(tune, hymn_txt("Ta-tou pe-se\n"), () => {
    expect run_command("compare pese")
      == CommandResult { exit_code: 2, stderr: "pese: alto.txt: bar 2: \"x\" isn't a note\n" }
  })
}

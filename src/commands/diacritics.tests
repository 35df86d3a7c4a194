// Runs the commands on glottal stops and long vowels, which are kept as typed or else refused.
import server/scenarios { CommandResult, run_command }
import ../helpers { hymn_txt }
import ../main { with_hymn }
import ../spellings { glottal_stops, sure_stops }
import ./samples { four_bars, late_entries, unison }

test "each long vowel and glottal stop is printed as it was typed" with scenarios {
  stop = each(glottal_stops)
  vowels = each("āēīōū", "ĀĒĪŌŪ", "âêîôû", "a\u{304}e\u{304}i\u{304}o\u{304}u\u{304}")
  word = "{stop}{vowels}{stop}"
  lines = "{word}\n|: [SATB] {word}-{word} :|"
  with_hymn(late_entries, "title: {word}\nbeats: 2\n\n{lines}", () => {
    page = run_command("sheet pese").stdout.lines().map(line => line.words().list().join(" "))
    expect page[0] == word
    for row in [5, 7, 9, 11] { expect page[row] == "{word} {word}- {word}" }
    expect run_command("check pese").stdout.count("has no note for \"{word}- {word}\"") == 4
  })
}

test "--no-punctuation leaves each long vowel and glottal stop as it was typed" with scenarios {
  stop = each(glottal_stops)
  command = each("sheet", "book")

  // Only a single quote may stand between hyphens.
  divided = if sure_stops.has(stop) { "fa{stop}-" } else { "fa-{stop}-" }
  typed = "“{stop}Ō, fa{stop}a-lo\u{304} e!”\n({stop}ia) {divided}a, lē{stop} e."
  with_hymn(four_bars, hymn_txt(typed), () => {
    page = run_command("{command} pese --no-punctuation").stdout
    expect page.lines().last()?.words().list().join(" ")
      == "{stop}Ō fa{stop}a- lo\u{304} e {stop}ia {divided} a lē{stop} e"
  })
}

test "--no-punctuation keeps the marks that look like a single quote or a macron" with scenarios {
  tune = unison("| d : r : m : f / | s : f : m : d |\n")
  with_hymn(tune, hymn_txt("‛O Fa′a-fe-ta‾i,\nꞌIa ta\u{304}ʻ-u, e!′\n", beats: 4), () => {
    expect run_command("book pese --no-punctuation") == CommandResult {
      stdout: """
        Pese
        1 verse, 4 beats in a bar

          1                     2
        S |d  :r     :m   :f /  |s   :f    :m :d |
        A |d  :r     :m   :f /  |s   :f    :m :d |
        T |d  :r     :m   :f /  |s   :f    :m :d |
        B |d  :r     :m   :f /  |s   :f    :m :d |
           ‛O  Fa′a-  fe-  ta‾i  ꞌIa  ta\u{304}ʻ-  u  e

        """,
    }
  })
}

test "a bare page keeps each quote that touches its word, and a bar too wide for the page"
    with scenarios {
  tune = unison("| d : r : m : f / | s : f : m : d |\n")
  with_hymn(tune, hymn_txt("‘‘Ia Ie-su,’ O\nfa-'-a-ta‾′ le\n", beats: 4), () => {
    expect run_command("book pese --no-punctuation --width 10") == CommandResult {
      stdout: """
        Pese
        1 verse, 4 beats in a bar

          1
        S |d   :r   :m  :f / |
        A |d   :r   :m  :f / |
        T |d   :r   :m  :f / |
        B |d   :r   :m  :f / |
           ‘Ia  Ie-  su  O

          2
        S |s     :f  :m   :d  |
        A |s     :f  :m   :d  |
        T |s     :f  :m   :d  |
        B |s     :f  :m   :d  |
           fa-'-  a-  ta‾  le

        """,
    }
  })
}

test "a mark that's apart from its letter is refused, with its line" with scenarios {
  line = each("Ie-su,ʻ O le", "o_ʻ a-va", "Fa-ʻ a-fe-tai", "fa-ʻ-a", "le ꞌ a-va", "ma-\u{304}lo")
  reason = "a glottal stop or a long-vowel mark stands apart from its letter"
  with_hymn(unison("| d : r : m : f |\n"), hymn_txt("Ta-tou\n{line}\n", beats: 4), () => {
    for command in ["check pese", "book pese", "sheet pese --no-punctuation"] {
      expect run_command(command)
        == CommandResult { exit_code: 2, stderr: "pese: hymn.txt: line 5: {reason}\n" }
    }
  })
}

test "a long-vowel mark that stands alone is refused" with scenarios {
  with_hymn(unison("| d : r : m : f |\n"), hymn_txt("Ta-tou ¯ pe-se\n", beats: 4), () => {
    expect run_command("sheet pese") == CommandResult {
      exit_code: 2,
      stderr: "pese: hymn.txt: line 4: a glottal stop or a long-vowel mark stands apart from its letter\n",
    }
  })
}

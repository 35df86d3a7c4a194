// Runs check, sheet and book on words that don't fit, to see how each shows them.
import server/scenarios { CommandResult, run_command, write_file }
import ../drafts { Draft }
import ../findings
import ../helpers { hymn_txt }
import ../main { with_hymn }
import ../pages
import ./samples { late_entries, two_phrases, two_verses }

// Under two_phrases, the bass has a syllable too many in the chorus, and the tenor one too few in
// verse 2.
const verses_with_slips =
  hymn_txt("Ta-tou\n\n[SAB] Ō mai\n[T] Ō\n\nCHORUS:\n[SAT] Vi-ʻi\n[B] Vi-i-a\n")

test "check names a bar whose words don't fit" with scenarios {
  with_hymn(late_entries, two_verses, () => {
    write_file("pese/tenor.txt", "0 : s | s : -")
    expect run_command("check pese") == CommandResult {
      exit_code: 1,
      stdout: """
        pese: bar 2, tenor: verse 1 has no note for "fa", in the phrase from bar 1
        pese: bar 2, tenor: verse 2 has no note for "lō", in the phrase from bar 1

        """,
    }
  })
}

test "a sheet shows what doesn't fit, and the voices meet again at the next bar" with scenarios {
  with_hymn(late_entries, two_verses, () => {
    write_file("pese/soprano.txt", "d | m : -")
    write_file("pese/alto.txt", "d : r | m : f")
    expect run_command("sheet pese --verse 1") == CommandResult {
      exit_code: 1,
      stdout: """
        Pese
        Verse 1, 2 beats in a bar

          1 !           2 !
        S |d            |m    -   :-  |
           A-            lo-
        A |d  :r    -   |m    -   :f  |
           A-  lo-       fa        ?
        T |0  :s   .s   |s    -   :-  |
               A-   lo-  fa
        B |0  :0        |d   .d   :d  |
                         A-   lo-  fa

        ! bar 1, soprano: 1 beat where there should be 2
        ! bar 2, soprano: verse 1 has no note for "fa", in the phrase from bar 1
        ! bar 2, alto: verse 1 has no syllable for 1 note, in the phrase from bar 1

        """,
    }
  })
}

test "the book shows what doesn't fit in any verse" with scenarios {
  with_hymn(two_phrases, verses_with_slips, () => {
    expect run_command("book pese") == CommandResult {
      exit_code: 1,
      stdout: """
        Pese
        2 verses, 2 beats in a bar

          1 !        2 !
        S |d   :r /  |m   :d /  |
        A |s1  :t1 / |d   :s1 / |
        1  Ta-  tou   Vi-  ʻi
        2  Ō    mai   Vi-  ʻi
        T |m   :s /  |s   :m /  |
        1  Ta-  tou   Vi-  ʻi
        2  Ō    ?     Vi-  ʻi
        B |d   :s1 / |d   :d1 / |
        1  Ta-  tou   Vi-  i-
        2  Ō    mai   Vi-  i-

        ! bar 2, bass: each verse has no note for "a"
        ! bar 1, tenor: verse 2 has no syllable for 1 note

        """,
    }
  })
}

test "check lists a slip in the chorus once, and a sheet names its own verse" with scenarios {
  with_hymn(two_phrases, verses_with_slips, () => {
    expect run_command("check pese") == CommandResult {
      exit_code: 1,
      stdout: """
        pese: bar 2, bass: each verse has no note for "a"
        pese: bar 1, tenor: verse 2 has no syllable for 1 note

        """,
    }

    expect run_command("sheet pese --verse 1").stdout
      .ends_with("\n\n! bar 2, bass: verse 1 has no note for \"a\"\n")
  })
}

test "check, sheet and book name the same things, and exit alike" (draft: Draft) with scenarios {
  typed = draft.words() else return
  with_hymn(draft.tune(), typed, () => {
    var by_verse = List<List<Text>>()
    for verse in 1..=drafts.verse_count {
      sheet = run_command("sheet pese --verse {verse}")
      reasons = pages.reasons(sheet.stdout)
      expect reasons.size == findings.expected(draft, verse).size
      expect sheet.exit_code == if reasons.is_empty() { 0 } else { 1 }
      by_verse.push(reasons)
    }

    checked = run_command("check pese")
    lines = checked.stdout.lines().map(line => "{line.trim_prefix("pese: ")}")
    shown = findings.listed_together(by_verse)
    if shown.is_empty() { expect lines == ["everything fits"] } else { expect lines == shown }
    expect checked.exit_code == if shown.is_empty() { 0 } else { 1 }

    page = run_command("book pese")
    expect pages.reasons(page.stdout) == shown
    expect page.exit_code == checked.exit_code

    // check names the beats once, and each sheet names them again.
    for reasons in by_verse {
      expect reasons.filter(findings.is_about_beats) == shown.filter(findings.is_about_beats)
    }

    expect run_command("sheet pese").exit_code == checked.exit_code
  })
}

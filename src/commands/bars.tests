// Runs the commands on bars, bar lines and repeats that don't fit.
import server/scenarios { CommandResult, run_command, write_file }
import ../helpers { hymn_txt }
import ../main { with_hymn }
import ./samples { Tune, late_entries, two_verses, unison }

// One voice's notation, whose first section ends inside a bar, and words that fit it.
const two_sections = "| s | d : r : m | d : - / || s | m : r : r | d : - / ||\n"
const two_lines = hymn_txt("Le A-tu-a e\nʻIa vi-i-a ʻoe\n", beats: 3, pickup: 1)

test "check names a bar whose beats don't fit" with scenarios {
  with_hymn(late_entries, two_verses, () => {
    expect run_command("check pese/") == CommandResult { stdout: "pese/: everything fits\n" }
    write_file("pese/bass.txt", "0 | d.d : d")
    expect run_command("check pese") == CommandResult {
      exit_code: 1,
      stdout: "pese: bar 1, bass: 1 beat where there should be 2\n",
    }
  })
}

test "a double bar may divide a bar, and both readers agree on it" with scenarios {
  with_hymn(unison(two_sections), two_lines, () => {
    expect run_command("check pese") == CommandResult { stdout: "pese: everything fits\n" }
    expect run_command("compare pese")
      == CommandResult { stdout: "pese: both readers find the same notes\n" }
  })
}

test "a sheet shows each breath, and numbers both halves of a divided bar" with scenarios {
  tune: Tune = [
    two_sections,
    "| m | s1 : t1 : d | s1 : - / || m | d : t1 : t1 | s1 : - / ||\n",
    "| s | m : f : s | m : - / || s | s : f : f | m : - / ||\n",
    "| d | d : s1 : s1 | d1 : - / || d | d : s1 : s1 | d1 : - / ||\n",
  ]
  with_hymn(tune, two_lines, () => {
    expect run_command("sheet pese") == CommandResult {
      stdout: """
        Pese
        Verse 1, 3 beats in a bar

          1   2            3        4    5            6
        S |s  |d  :r   :m  |d  :- / |s   |m   :r  :r  |d   :- / |
           Le  A-  tu-  a   e        ʻIa  vi-  i-  a   ʻoe
        A |m  |s1 :t1  :d  |s1 :- / |m   |d   :t1 :t1 |s1  :- / |
           Le  A-  tu-  a   e        ʻIa  vi-  i-  a   ʻoe
        T |s  |m  :f   :s  |m  :- / |s   |s   :f  :f  |m   :- / |
           Le  A-  tu-  a   e        ʻIa  vi-  i-  a   ʻoe
        B |d  |d  :s1  :s1 |d1 :- / |d   |d   :s1 :s1 |d1  :- / |
           Le  A-  tu-  a   e        ʻIa  vi-  i-  a   ʻoe

        """,
    }
  })
}

test "a voice without the double bar is named" with scenarios {
  with_hymn(unison(two_sections), two_lines, () => {
    write_file("pese/alto.txt", two_sections.replace("|| s", "|\n| s"))
    write_file("pese/tenor.txt", two_sections.replace("|| s", "||\n| s"))
    expect run_command("check pese") == CommandResult {
      exit_code: 1,
      stdout: """
        pese: bar 3, alto: 2 beats, and nothing across a repeat sign or a double bar makes it up to 3
        pese: bar 4, alto: 1 beat, and nothing across a repeat sign or a double bar makes it up to 3

        """,
    }
  })
}

test "both halves are named if a double bar's don't make a full bar" with scenarios {
  with_hymn(unison(two_sections), two_lines, () => {
    write_file("pese/bass.txt", two_sections.replace("|| s", "|| s : -"))
    expect run_command("check pese") == CommandResult {
      exit_code: 1,
      stdout: """
        pese: bar 3, bass: 2 beats, and nothing across a repeat sign or a double bar makes it up to 3
        pese: bar 4, bass: 2 beats where there should be 1

        """,
    }
  })
}

test "a missing bar line is named where it is and where its voice ends" with scenarios {
  tune = unison("| s | d:r:m:f | d:r:m:f | d:-:- || s | d:r:m:f | d:-:- |\n")
  words = hymn_txt("Fa-ʻa-fe-tai i le A-tu-a e\nʻIa vi-i-a pe-a\n", beats: 4, pickup: 1)
  with_hymn(tune, words, () => {
    write_file("pese/soprano.txt", "| s | d:r:m:f : d:r:m:f | d:-:- || s | d:r:m:f | d:-:- |\n")
    expect run_command("check pese") == CommandResult {
      exit_code: 1,
      stdout: """
        pese: bar 2, soprano: 8 beats where there should be 4
        pese: bar 6, soprano: ends 1 bar before the alto

        """,
    }
  })
}

test "a missing bar line before a repeat doesn't make the repeats differ" with scenarios {
  tune = unison("| d:r | m:f |: s:s | [1 l:s :| [2 r:d ||\n")
  with_hymn(tune, hymn_txt("Ta-tou pe-se\n|: A-le-lu-ia :|\n"), () => {
    write_file("pese/tenor.txt", "| d:r : m:f |: s:s | [1 l:s :| [2 r:d ||\n")
    expect run_command("check pese") == CommandResult {
      exit_code: 1,
      stdout: """
        pese: bar 1, tenor: 4 beats where there should be 2
        pese: bar 4, tenor: ends 1 bar before the soprano

        """,
    }
  })
}

test "repeats are set against the highest voice that's still compared" with scenarios {
  tune: Tune = [
    "| d:r:- | m:f |: s:s :| r:d |\n",
    "| d:r |: s:s :| r:d |\n",
    "| d:r | m:f |: s:s :| r:d |\n",
    "| d:r | m:f |: s:s :| r:d |\n",
  ]
  with_hymn(tune, hymn_txt("Ta-tou\n[STB] pe-se\n|: Vi-ʻi :|\nō mai\n"), () => {
    expect run_command("check pese") == CommandResult {
      exit_code: 1,
      stdout: """
        pese: bar 1, soprano: 3 beats where there should be 2
        pese: bar 2 (again), alto: the repeats differ, as the tenor is at bar 3

        """,
    }
  })
}

test "a good bar isn't told to change after a slip in a repeat sign" with scenarios {
  tune = unison("| s | d:r:m:f | d:-:- :| s | d:r:m:f | d:-:- ||\n")
  words = hymn_txt("|: Le A-tu-a le-lei :|\nʻIa vi-i-a pe-a\n", beats: 4, pickup: 1)
  with_hymn(tune, words, () => {
    write_file("pese/soprano.txt", "| s | d:r:m:f | d:-:- | s | d:r:m:f | d:-:- ||\n")
    expect run_command("check pese") == CommandResult {
      exit_code: 1,
      stdout: """
        pese: bar 3, soprano: 3 beats, and nothing across a repeat sign or a double bar makes it up to 4
        pese: bar 4, soprano: 1 beat, and nothing across a repeat sign or a double bar makes it up to 4
        pese: bar 4, soprano: the repeats differ, as the alto is at bar 1 (again)
        pese: bar 6, soprano: verse 1 has no note for "ʻIa vi- i- a pe- a", in the phrase from bar 1

        """,
    }
  })
}

test "a bar is set against the same written bar, though the repeats differ" with scenarios {
  tune: Tune = [
    "| s | d:- || s | d:-:- |\n",
    "| s | d:- :| s | d:- |\n",
    "| s | d:- :| s | d:- |\n",
    "| s | d:- :| s | d:- |\n",
  ]
  with_hymn(tune, hymn_txt("Ta-tou\n[ATB] Ta-tou\nō mai\n", beats: 3, pickup: 1), () => {
    expect run_command("check pese") == CommandResult {
      exit_code: 1,
      stdout: """
        pese: bar 3, soprano: the repeats differ, as the alto is at bar 1 (again)
        pese: bar 4, soprano: 3 beats where the alto has 2

        """,
    }
  })
}

test "a voice without the repeat is printed beside the others, under both bars' numbers"
    with scenarios {
  tune: Tune = [
    "|: d : r / :| m : d / |\n",
    "|: d : r / :| m : d / |\n",
    "|: d : r / :| m : d / |\n",
    "| d : s1 / | d : d1 / |\n",
  ]
  with_hymn(tune, hymn_txt("Ta-tou\n[SAT] Ta-tou\nō mai\n"), () => {
    expect run_command("sheet pese") == CommandResult {
      exit_code: 1,
      stdout: """
        Pese
        Verse 1, 2 beats in a bar

          1          1 (again)/2 ! 2
        S |d   :r /  |d   :r /     |m :d / |
           Ta-  tou   Ta-  tou      ō  mai
        A |d   :r /  |d   :r /     |m :d / |
           Ta-  tou   Ta-  tou      ō  mai
        T |d   :r /  |d   :r /     |m :d / |
           Ta-  tou   Ta-  tou      ō  mai
        B |d   :s1 / |d   :d1 /    |       |
           Ta-  tou   ō    mai

        ! bar 2, bass: the repeats differ, as the soprano is at bar 1 (again)

        """,
    }
  })
}

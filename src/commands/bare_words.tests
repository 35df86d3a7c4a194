// Runs the commands with --no-punctuation. What that keeps of a glottal stop or a long vowel is in
// diacritics.tests.
import server/scenarios { CommandResult, run_command }
import ../helpers { hymn_txt }
import ../main { with_hymn }
import ./samples { four_bars, late_entries, two_phrases, two_verses }

test "--no-punctuation prints a sheet's words bare, and its title as typed" with scenarios {
  words = "title: “Ō mai, ia!”\nkey: G\nbeats: 2\n\n“Ō mai, ia: ʻOe?”\n(A-le-lu_, ia!)\n"
  with_hymn(four_bars, words, () => {
    expect run_command("sheet pese --no-punctuation") == CommandResult {
      stdout: """
        “Ō mai, ia!”
        Verse 1, key G, 2 beats in a bar

          1        2         3            4
        S |d  :r   |m  :f /  |s  .f   :m  |r  :d /  |
           Ō   mai  ia  ʻOe   A-  le-  lu  _   ia
        A |s1 :t1  |d  :d /  |t1 .t1  :d  |t1 :s1 / |
           Ō   mai  ia  ʻOe   A-  le-  lu  _   ia
        T |m  :s   |s  :l /  |s  .s   :s  |f  :m /  |
           Ō   mai  ia  ʻOe   A-  le-  lu  _   ia
        B |d  :s1  |d  :f1 / |s1 .s1  :d  |s1 :d1 / |
           Ō   mai  ia  ʻOe   A-  le-  lu  _   ia

        """,
    }
  })
}

test "punctuation that stands alone goes too, but a dash between syllables stays" with scenarios {
  with_hymn(two_phrases, hymn_txt("… Ie–sū ;\n¡E, (lo)*\n"), () => {
    expect run_command("sheet pese --no-punctuation --verse 1") == CommandResult {
      stdout: """
        Pese
        Verse 1, 2 beats in a bar

          1          2
        S |d   :r /  |m :d /  |
           Ie–  sū    E  lo
        A |s1  :t1 / |d :s1 / |
           Ie–  sū    E  lo
        T |m   :s /  |s :m /  |
           Ie–  sū    E  lo
        B |d   :s1 / |d :d1 / |
           Ie–  sū    E  lo

        """,
    }
  })
}

test "rows that differ only in punctuation are printed once when they're bare" with scenarios {
  words = hymn_txt("Ta-tou, pe-se;\n\nTali:\n[SA] A-le-lu-i-a!\n[TB] A-le-lu-i-a.\n\nLe A-lo… e,\n")
  with_hymn(four_bars, words, () => {
    expect run_command("book pese --no-punctuation") == CommandResult {
      stdout: """
        Pese
        2 verses, 2 beats in a bar

          1         2          3             4
        S |d   :r   |m   :f /  |s  .f   :m   |r  :d /  |
        A |s1  :t1  |d   :d /  |t1 .t1  :d   |t1 :s1 / |
        T |m   :s   |s   :l /  |s  .s   :s   |f  :m /  |
        B |d   :s1  |d   :f1 / |s1 .s1  :d   |s1 :d1 / |
        1  Ta-  tou  pe-  se    A-  le-  lu-  i-  a
        2  Le   A-   lo   e     A-  le-  lu-  i-  a

        """,
    }

    expect run_command("book pese") == CommandResult {
      stdout: """
        Pese
        2 verses, 2 beats in a bar

          1          2          3             4
        S |d   :r    |m   :f /  |s  .f   :m   |r  :d /  |
        A |s1  :t1   |d   :d /  |t1 .t1  :d   |t1 :s1 / |
        1  Ta-  tou,  pe-  se;   A-  le-  lu-  i-  a!
        2  Le   A-    lo…  e,    A-  le-  lu-  i-  a!
        T |m   :s    |s   :l /  |s  .s   :s   |f  :m /  |
        B |d   :s1   |d   :f1 / |s1 .s1  :d   |s1 :d1 / |
        1  Ta-  tou,  pe-  se;   A-  le-  lu-  i-  a.
        2  Le   A-    lo…  e,    A-  le-  lu-  i-  a.

        """,
    }
  })
}

test "a system has as many bars as fit with bare words" with scenarios {
  with_hymn(four_bars, hymn_txt("\"Ta-tou,\" pe-se;\n\"A-le-lu-i-a!\"\n"), () => {
    expect run_command("book pese --width 40 --no-punctuation") == CommandResult {
      stdout: """
        Pese
        1 verse, 2 beats in a bar

          1         2          3
        S |d   :r   |m   :f /  |s  .f   :m   |
        A |s1  :t1  |d   :d /  |t1 .t1  :d   |
        T |m   :s   |s   :l /  |s  .s   :s   |
        B |d   :s1  |d   :f1 / |s1 .s1  :d   |
           Ta-  tou  pe-  se    A-  le-  lu-

          4
        S |r  :d /  |
        A |t1 :s1 / |
        T |f  :m /  |
        B |s1 :d1 / |
           i-  a

        """,
    }
  })
}

test "bare words keep the ? of a missing syllable, and findings quote them as typed"
    with scenarios {
  with_hymn(two_phrases, hymn_txt("[SAB] Ō mai?\n[T] Ō?\n[SAT] Vi-ʻi!\n[B] Vi-i-a!”\n"), () => {
    expect run_command("book pese --no-punctuation") == CommandResult {
      exit_code: 1,
      stdout: """
        Pese
        1 verse, 2 beats in a bar

          1 !       2 !
        S |d  :r /  |m   :d /  |
        A |s1 :t1 / |d   :s1 / |
           Ō   mai   Vi-  ʻi
        T |m  :s /  |s   :m /  |
           Ō   ?     Vi-  ʻi
        B |d  :s1 / |d   :d1 / |
           Ō   mai   Vi-  i-

        ! bar 1, tenor: verse 1 has no syllable for 1 note
        ! bar 2, bass: verse 1 has no note for "a!”"

        """,
    }
  })
}

test "check and compare don't take --no-punctuation" with scenarios {
  with_hymn(late_entries, two_verses, () => {
    refusal = run_command("{each("check", "compare")} pese --no-punctuation")
    expect refusal.exit_code == 2 and refusal.stdout == ""
    expect refusal.stderr.contains("no-punctuation")
  })
}

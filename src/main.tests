// These tests run the real main, and the real Python, on a simulated machine.
import server/scenarios { CommandResult, run_command, write_file }
import ./old_reader

fn with_hymn(scene: fn()) {
  scenarios.run(
    main,
    autostart: false,
    files: [
      ("pese/hymn.txt", "title: Pese\nbeats: 2\n\nA-lo-fa\n\nʻIa mā-lō"),
      ("pese/soprano.txt", "d : r | m : -"),
      ("pese/alto.txt", "s1 : l1._t1 | d : -"),
      ("pese/tenor.txt", "0 : s.s | s : -"),
      ("pese/bass.txt", "0 : 0 | d.d : d"),
    ],
    scene,
  )
}

test "compare says that the readers agree, or where they don't" with scenarios {
  with_hymn(() => {
    expect run_command("compare pese")
      == CommandResult { stdout: "pese: both readers find the same notes\n" }

    old_reader.OldReader.read.answer_next(:refused_at(2))
    expect run_command("compare pese") == CommandResult {
      exit_code: 1,
      stdout: "pese: soprano: the old reader stops at bar 2, but the new one reads it all\n",
    }
  })
}

test "notation that both readers refuse isn't called agreement" with scenarios {
  with_hymn(() => {
    write_file("pese/alto.txt", "d | \u{1b}[0m")
    expect run_command("compare pese") == CommandResult {
      exit_code: 2,
      stderr: "pese: alto.txt: bar 2: \"\u{fffd}[0m\" isn't a note\n",
    }
  })
}

test "a missing hymn doesn't stop the others" with scenarios {
  with_hymn(() => {
    expect run_command("compare lost pese") == CommandResult {
      exit_code: 2,
      stdout: "pese: both readers find the same notes\n",
      stderr: "lost: soprano.txt: no such file or folder\n",
    }
  })
}

test "check names a bar whose beats don't fit" with scenarios {
  with_hymn(() => {
    expect run_command("check pese/") == CommandResult { stdout: "pese/: everything fits\n" }
    write_file("pese/bass.txt", "0 | d.d : d")
    expect run_command("check pese") == CommandResult {
      exit_code: 1,
      stdout: "pese: bar 1, bass: 1 beat where there should be 2\n",
    }
  })
}

test "check names the file that it can't read" with scenarios {
  with_hymn(() => {
    write_file("pese/bass.txt", "0 : 0 |: d.d : d")
    expect run_command("check pese") == CommandResult {
      exit_code: 2,
      stderr: "pese: bass.txt: bar 2: this |: has no :| of its own\n",
    }

    // An older encoding's long vowel is refused, since guessing could change it.
    write_file("pese/hymn.txt", concat(["title: Pese\nbeats: 2\n\nl", [0xe2]]))
    expect run_command("check pese")
      == CommandResult { exit_code: 2, stderr: "pese: hymn.txt: it isn't UTF-8 text\n" }
  })
}

test "check names a bar whose words don't fit" with scenarios {
  with_hymn(() => {
    write_file("pese/tenor.txt", "0 : s | s : -")
    expect run_command("check pese") == CommandResult {
      exit_code: 1,
      stdout: """
        pese: bar 2, tenor: verse 1 has no note for "fa", in the phrase from bar 1
        pese: bar 2, tenor: verse 2 has no note for "lō", in the phrase from bar 1

        """,
    }
  })
}

test "a sheet lines up voices that enter one after another" with scenarios {
  with_hymn(() => {
    second = """
      Pese
      Verse 2, 2 beats in a bar

        1              2
      S |d   :r    -   |m    -   :-  |
         ʻIa  mā-       lō
      A |s1  :l1  ._t1 |d    -   :-  |
         ʻIa  mā-       lō
      T |0   :s   .s   |s    -   :-  |
              ʻIa  mā-  lō
      B |0   :0        |d   .d   :d  |
                        ʻIa  mā-  lō

      """
    expect run_command("sheet pese --verse 2") == CommandResult { stdout: second }
    first = run_command("sheet pese --verse 1").stdout
    expect run_command("sheet pese") == CommandResult { stdout: "{first}\n\n{second}" }
    expect run_command("sheet pese --verse 3")
      == CommandResult { exit_code: 2, stderr: "pese: there's no verse 3\n" }
  })
}

test "a sheet shows what doesn't fit, and the voices meet again at the next bar" with scenarios {
  with_hymn(() => {
    write_file("pese/soprano.txt", "d | m : -")
    write_file("pese/alto.txt", "d : r | m : f")
    expect run_command("sheet pese --verse 1") == CommandResult {
      exit_code: 1,
      stdout: """
        Pese
        Verse 1, 2 beats in a bar

          1 !           2 !
        S |d            |m    -   :-  |
           A-            lo-
        A |d  :r    -   |m    -   :f  |
           A-  lo-       fa        ?
        T |0  :s   .s   |s    -   :-  |
               A-   lo-  fa
        B |0  :0        |d   .d   :d  |
                         A-   lo-  fa

        ! bar 1, soprano: 1 beat where there should be 2
        ! bar 2, soprano: verse 1 has no note for "fa", in the phrase from bar 1
        ! bar 2, alto: verse 1 has no syllable for 1 note, in the phrase from bar 1

        """,
    }
  })
}

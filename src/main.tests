// These tests run the real main, and the real Python, on a simulated machine.
import server/scenarios { CommandResult, run_command, write_file }
import ./old_reader

fn with_hymn(scene: fn()) {
  scenarios.run(
    main,
    autostart: false,
    files: [
      ("pese/soprano.txt", "d : r | m : -"),
      ("pese/alto.txt", "s1 : l1._t1 | d : -"),
      ("pese/tenor.txt", "0 : s.s | s : -"),
      ("pese/bass.txt", "0 : 0 | d.d : d"),
    ],
    scene,
  )
}

test "compare says that the readers agree, or where they don't" with scenarios {
  with_hymn(() => {
    expect run_command("compare pese")
      == CommandResult { stdout: "pese: both readers find the same notes\n" }

    old_reader.OldReader.read.answer_next(:refused_at(2))
    expect run_command("compare pese") == CommandResult {
      exit_code: 1,
      stdout: "pese: soprano: the old reader stops at bar 2, but the new one reads it all\n",
    }
  })
}

test "notation that both readers refuse isn't called agreement" with scenarios {
  with_hymn(() => {
    write_file("pese/alto.txt", "d | \u{1b}[0m")
    expect run_command("compare pese") == CommandResult {
      exit_code: 2,
      stderr: "pese: alto.txt: bar 2: \"\u{fffd}[0m\" isn't a note\n",
    }
  })
}

test "a missing hymn doesn't stop the others" with scenarios {
  with_hymn(() => {
    expect run_command("compare lost pese") == CommandResult {
      exit_code: 2,
      stdout: "pese: both readers find the same notes\n",
      stderr: "lost: soprano.txt: no such file or folder\n",
    }
  })
}

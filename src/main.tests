// Runs the real main, and the real Python, on a simulated machine. The tests here are about exit
// codes and runs over several hymns. Those of each other rule are in a file in commands/.
import server/scenarios { CommandResult, run_command, write_file }
import ./commands/samples { Tune, late_entries, two_verses, unison }
import ./helpers { hymn_txt }
import ./music { Voice }

// Runs the scene with this hymn in the folder `pese`. The tune has each voice's notation, from the
// soprano down, and `words` is the whole of hymn.txt.
pub fn with_hymn(tune: [Text], words: Str, scene: fn()) {
  scenarios.run(main, autostart: false, () => {
    write_hymn("pese", tune, words)
    scene()
  })
}

fn write_hymn(folder: Str, tune: [Text], words: Str) {
  write_file("{folder}/hymn.txt", words)
  for row, voice in Voice.all { write_file("{folder}/{voice.name}.txt", tune[row]) }
}

test "sheet exits with 1 if any verse that it prints doesn't fit" with scenarios {
  with_hymn(late_entries, hymn_txt("A-lo\n\nʻIa mā-lō"), () => {
    expect run_command("sheet pese").exit_code == 1
    expect run_command("sheet pese --verse 2").exit_code == 0
  })
}

test "a missing hymn doesn't stop the others" with scenarios {
  with_hymn(late_entries, two_verses, () => {
    expect run_command("compare lost pese") == CommandResult {
      exit_code: 2,
      stdout: "pese: both readers find the same notes\n",
      stderr: "lost: soprano.txt: no such file or folder\n",
    }
  })
}

test "check goes on past a hymn that it can't read, and exits with the worst code" with scenarios {
  tune: Tune = [
    "| d : r | m : f |\n",
    "| - : r | m : f |\n",
    "| d : r | m : f |\n",
    "| d : 0 | _m : f |\n",
  ]
  with_hymn(tune, hymn_txt("[ST] Ta-tou pe-se\n[A] ō mai ia\n[B] ō mai\n"), () => {
    write_hymn("lelei", unison("| d : r |\n"), hymn_txt("Ta-tou\n"))
    expect run_command("check pese leiloa lelei") == CommandResult {
      exit_code: 2,
      stdout: """
        pese: bar 1, alto: there's no note for - to hold (write 0 for a rest)
        pese: bar 2, bass: verse 1 has no syllable for _ to carry, since the voice was silent
        lelei: everything fits

        """,
      stderr: "leiloa: hymn.txt: no such file or folder\n",
    }
  })
}

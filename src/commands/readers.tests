// Runs compare, which calls the real Python unless a test sets its answer.
import server/scenarios { CommandResult, run_command, write_file }
import ../main { with_hymn }
import ../old_reader
import ./samples { late_entries, two_verses }

test "compare says that the readers agree, or where they don't" with scenarios {
  with_hymn(late_entries, two_verses, () => {
    expect run_command("compare pese")
      == CommandResult { stdout: "pese: both readers find the same notes\n" }

    old_reader.OldReader.read.answer_next(:refused_at(2))
    expect run_command("compare pese") == CommandResult {
      exit_code: 1,
      stdout: "pese: soprano: the old reader stops at bar 2, but the new one reads it all\n",
    }
  })
}

test "compare gives Python each voice's own notation" with scenarios {
  with_hymn(late_entries, two_verses, () => {
    write_file("pese/bass.txt", "d /")
    expect run_command("compare pese").exit_code == 0
    expect old_reader.OldReader.read.calls.map(call => call.args.notation)
      == ["d : r | m : -", "s1 : l1._t1 | d : -", "0 : s.s | s : -", "d /"]
  })
}

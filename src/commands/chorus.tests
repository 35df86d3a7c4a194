// Runs the commands on hymns that have a chorus.
import server/scenarios { CommandResult, run_command, write_file }
import ../drafts { Draft }
import ../main { with_hymn }
import ./samples { three_verses_and_chorus, verse_and_chorus }

test "a verse's sheet has the chorus after its own words" with scenarios {
  with_hymn(verse_and_chorus, three_verses_and_chorus, () => {
    expect run_command("sheet pese --verse 2") == CommandResult {
      stdout: """
        Pese
        Verse 2, key G, 2 beats in a bar

          1       2        3            4         5         6        7
        S |d  :r  |m   :f  |s  ._f :m / |s   :s   |l   :s / |f  :r   |m   :d /  |
           Le  A-  tu-  a   _       e    ʻIa  vi-  i-   a    A-  le-  lu-  ia
        A |s1 :t1 |d   :d  |t1  -  :d / |m   :m   |f   :m / |r  :t1  |d   :s1 / |
           Le  A-  tu-  a   _       e    ʻIa  vi-  i-   a    A-  le-  lu-  ia
        T |m  :s  |s   :l  |s   -  :s / |0   :0   |f   :s / |l  :s   |s   :m /  |
           Le  A-  tu-  a   _       e              Vi-  ʻi   A-  le-  lu-  ia
        B |d  :s1 |d   :f1 |s1  -  :d / |0   :0   |f1  :d / |f1 :s1  |s1  :d1 / |
           Le  A-  tu-  a   _       e              Vi-  ʻi   A-  le-  lu-  ia

        """,
    }

    expect run_command("sheet pese --verse 4")
      == CommandResult { exit_code: 2, stderr: "pese: there's no verse 4\n" }
  })
}

test "the book stacks the verses, and prints the chorus once for each group" with scenarios {
  with_hymn(verse_and_chorus, three_verses_and_chorus, () => {
    expect run_command("book pese --width 44") == CommandResult {
      stdout: """
        Pese
        3 verses, key G, 2 beats in a bar

          1         2         3
        S |d   :r   |m   :f   |s   ._f :m / |
        A |s1  :t1  |d   :d   |t1   -  :d / |
        T |m   :s   |s   :l   |s    -  :s / |
        B |d   :s1  |d   :f1  |s1   -  :d / |
        1  Ta-  tou  pe-  pe-  se       nei
        2  Le   A-   tu-  a    _        e
        3  Fa-  ʻa-  fe-  tai  ta\u{304}-      tou

          4         5         6        7
        S |s   :s   |l   :s / |f  :r   |m   :d /  |
        A |m   :m   |f   :m / |r  :t1  |d   :s1 / |
           ʻIa  vi-  i-   a    A-  le-  lu-  ia
        T |0   :0   |f   :s / |l  :s   |s   :m /  |
        B |0   :0   |f1  :d / |f1 :s1  |s1  :d1 / |
                     Vi-  ʻi   A-  le-  lu-  ia

        """,
    }
  })
}

// The end of the draft's second verse is the chorus. It fits after the rest of that verse, and
// comes too late or too early after the others.
test "a chorus typed once gives the same sheets as one typed in every verse" (
  draft: Draft,
  cut: u8,
  place: u8,
) with scenarios {
  typed = draft.words() else return
  [heading, first, second] = typed.trim().split_text("\n\n").list() else panic("it has two verses")
  (opening, chorus) = cut_outside_repeat(second, cut)
  verses: List<Text> = [opening, first, "ʻo"]
  var blocks = copy verses
  blocks.insert(Int(place) % 4, "Tali:\n{chorus}")
  with_hymn(draft.tune(), "{heading}\n\n{blocks.join("\n\n")}", () => {
    typed_once = run_command("sheet pese")
    expect typed_once.exit_code != 2

    retyped = verses.map(verse => "{verse}\n{chorus}")
    write_file("pese/hymn.txt", "{heading}\n\n{retyped.join("\n\n")}")
    expect run_command("sheet pese") == typed_once
  })
}

// Cuts a verse's lines in two. If they can't be cut, they're all in the second part.
fn cut_outside_repeat(verse: Str, choice: Int) -> (Text, Text) {
  lines = verse.lines()
  var cuts = List<Int>()
  for at in 1..lines.size {
    before = lines[..at].join("\n")
    if before.count("|:") == before.count(":|") { cuts.push(at) }
  }

  if cuts.is_empty() { return ("ʻo", verse) }
  at = cuts[choice % cuts.size]
  (lines[..at].join("\n"), lines[at..].join("\n"))
}

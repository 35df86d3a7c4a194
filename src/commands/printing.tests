// Prints sheets and hymn-book pages of hymns that fit.
import server/scenarios { CommandResult, run_command }
import ../helpers { hymn_txt }
import ../main { with_hymn }
import ./samples { Tune, late_entries, two_verses, unison }

test "a sheet lines up voices that enter one after another" with scenarios {
  with_hymn(late_entries, two_verses, () => {
    second = """
      Pese
      Verse 2, 2 beats in a bar

        1              2
      S |d   :r    -   |m    -   :-  |
         ʻIa  mā-       lō
      A |s1  :l1  ._t1 |d    -   :-  |
         ʻIa  mā-       lō
      T |0   :s   .s   |s    -   :-  |
              ʻIa  mā-  lō
      B |0   :0        |d   .d   :d  |
                        ʻIa  mā-  lō

      """
    expect run_command("sheet pese --verse 2") == CommandResult { stdout: second }
    first = run_command("sheet pese --verse 1").stdout
    expect run_command("sheet pese") == CommandResult { stdout: "{first}\n\n{second}" }
    expect run_command("sheet pese --verse 3")
      == CommandResult { exit_code: 2, stderr: "pese: there's no verse 3\n" }
  })
}

test "halves, thirds and quarters line up, each time through a repeat" with scenarios {
  tune: Tune = [
    "|: d,r,m : f | [1 s : s / :| [2 r : d / ||\n",
    "|: s1.s1 : d.,d | [1 t1 : t1 / :| [2 t1 : s1 / ||\n",
    "|: m,m.s : l | [1 s : r / :| [2 f : m / ||\n",
    "|: d.d,d : f1 | [1 s1 : s1 / :| [2 s1 : d1 / ||\n",
  ]
  with_hymn(tune, "title: Pese\nkey: F\nbeats: 2\n\n|: A-le-lu-ia, ō mai :|\n", () => {
    expect run_command("sheet pese --width 50") == CommandResult {
      stdout: """
        Pese
        Verse 1, key F, 2 beats in a bar

          1
        S |d   -   ,r    -   ,m    -   :f    -  -   |
           A-       le-       lu-       ia,
        A |s1  -    -   .s1   -    -   :d   .- ,d   |
           A-            le-            lu-     ia,
        T |m  ,m    -   .s    -    -   :l    -  -   |
           A-  le-       lu-            ia,
        B |d   -    -   .d    -   ,d   :f1   -  -   |
           A-            le-       lu-  ia,

          2
        S |s  :s /  |
           ō   mai
        A |t1 :t1 / |
           ō   mai
        T |s  :r /  |
           ō   mai
        B |s1 :s1 / |
           ō   mai

          1 (again)
        S |d   -   ,r    -   ,m    -   :f    -  -   |
           A-       le-       lu-       ia,
        A |s1  -    -   .s1   -    -   :d   .- ,d   |
           A-            le-            lu-     ia,
        T |m  ,m    -   .s    -    -   :l    -  -   |
           A-  le-       lu-            ia,
        B |d   -    -   .d    -   ,d   :f1   -  -   |
           A-            le-       lu-  ia,

          3
        S |r  :d /  |
           ō   mai
        A |t1 :s1 / |
           ō   mai
        T |f  :m /  |
           ō   mai
        B |s1 :d1 / |
           ō   mai

        """,
    }
  })
}

test "a breath waits for its note's last bare dash, but a rest has none" with scenarios {
  tune: Tune = [
    "| d : r / | m : d |\n",
    "| s1 : t1._s1 / | d : s1 |\n",
    "| m : s /.0 | s : m |\n",
    "| 0 : 0 / | d : d1 |\n",
  ]
  with_hymn(tune, hymn_txt("[SAT] Ta-tou\n[SAT] ō mai\n[B] Ō mai\n"), () => {
    expect run_command("sheet pese") == CommandResult {
      stdout: """
        Pese
        Verse 1, 2 beats in a bar

          1                2
        S |d   :r    - /   |m :d   |
           Ta-  tou         ō  mai
        A |s1  :t1  ._s1 / |d :s1  |
           Ta-  tou         ō  mai
        T |m   :s / .0     |s :m   |
           Ta-  tou         ō  mai
        B |0   :0 /        |d :d1  |
                            Ō  mai

        """,
    }
  })
}

test "--width sets where the page breaks" with scenarios {
  with_hymn(late_entries, two_verses, () => {
    expect run_command("sheet pese --verse 2 --width 32").stdout.count("S |") == 1
    expect run_command("sheet pese --verse 2 --width 31").stdout.count("S |") == 2
    expect run_command("sheet pese --width 0").exit_code == 2
    expect run_command("book pese --width 0").exit_code == 2
  })
}

test "in the book, a voice with no words doesn't read another's" with scenarios {
  tune: Tune = [
    "| d : r | m : - / |\n",
    "| s1 : - . t1 | d : - / |\n",
    "| 0 : 0 | 0 : 0 / |\n",
    "| d : s1 | d1 : - / |\n",
  ]
  verses = "[SAB] Ō mai ia\n\n[SA] Lē A-lo\n[B] Ō mai ia\n"
  with_hymn(tune, hymn_txt(verses), () => {
    expect run_command("book pese") == CommandResult {
      stdout: """
        Pese
        2 verses, 2 beats in a bar

          1             2
        S |d  :r    -   |m  :- / |
        1  Ō   mai       ia
        2  Lē  A-        lo
        A |s1 :-   .t1  |d  :- / |
        1  Ō        mai  ia
        2  Lē       A-   lo
        T |0  :0        |0  :0 / |

        B |d  :s1   -   |d1 :- / |
           Ō   mai       ia

        """,
    }
  })
}

test "the book of one verse has no numbers, and voices that rest share an empty row"
    with scenarios {
  with_hymn(["d : r", "d : r", "0 : 0", "0 : 0"], hymn_txt("[SA] Ō mai"), () => {
    expect run_command("book pese") == CommandResult {
      stdout: """
        Pese
        1 verse, 2 beats in a bar

          1
        S |d :r   |
        A |d :r   |
           Ō  mai
        T |0 :0   |
        B |0 :0   |


        """,
    }
  })
}

test "the book's margin widens for a tenth verse" with scenarios {
  verses = "Ta-tou,Ō mai,Le-lei,Ie-sū,Tu-pu,Ta-mā,A-lo,ʻOe lo,Pe-se,O-la\n".replace(",", "\n\n")
  with_hymn(unison("| d : r / |: m : d / :|\n"), hymn_txt("tali:\nVi-ʻi :|\n\n{verses}"), () => {
    expect run_command("book pese --width 26") == CommandResult {
      stdout: """
        Pese
        10 verses, 2 beats in a bar

           1         2
        S  |d   :r / |m   :d / |
        A  |d   :r / |m   :d / |
        T  |d   :r / |m   :d / |
        B  |d   :r / |m   :d / |
        1   Ta-  tou  Vi-  ʻi
        2   Ō    mai  Vi-  ʻi
        3   Le-  lei  Vi-  ʻi
        4   Ie-  sū   Vi-  ʻi
        5   Tu-  pu   Vi-  ʻi
        6   Ta-  mā   Vi-  ʻi
        7   A-   lo   Vi-  ʻi
        8   ʻOe  lo   Vi-  ʻi
        9   Pe-  se   Vi-  ʻi
        10  O-   la   Vi-  ʻi

           2 (again)
        S  |m   :d / |
        A  |m   :d / |
        T  |m   :d / |
        B  |m   :d / |
            Vi-  ʻi

        """,
    }

    expect run_command("book pese --width 24").stdout.contains("S  |d   :r / |m   :d / |\n")
    expect run_command("book pese --width 23").stdout.contains("S  |d   :r / |\n")
  })
}

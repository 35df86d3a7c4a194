# Reviews

## 2027-01-08, at 22a768f
Three small bugs, each against a rule in NOTES.md. No panic, lost syllable, misaligned column or slow run was found.

### What was tried
- 2,000 generated hymns, with every division of a beat, breaths, repeats, endings, punctuation and up to 11 verses. A separate script read the columns, syllables, breaths and each `!` back off a sheet and the page, with and without `--no-punctuation`. Each hymn was then damaged, and run through all four commands.
- Odd spaces, dashes, quotes, glottal stops and macrons, Windows line ends, byte-order marks and control characters. Pickups, divided bars and endings where they meet.
- Files cut short, links, odd folder names, one hymn inside another, a full disk, and several Python stores at once.
- 20,000 bars, 20,000 verses, and a verse on one line. `compare` took up to 6 s, and the other commands up to about 1 s.

### Bugs, worst first
Each hymn's heading is `title: T` and the lines given.

**1. A glottal stop that a space parts from its letter can end up on the word before, with no warning.**
- Input: `beats: 4`, every voice `| d : r : m : f |`, and the verse `Ie-su,ʻ O le`, a slip for `Ie-su, ʻO le`. The mark is U+02BB, so it can't be a closing quote.
- Right: exit 2, "a glottal stop or a long-vowel mark stands apart from its letter", as for `Ie-su, ʻ O le`. NOTES.md refuses such a line "since the mark could end up on another word", and this mark touches no letter.
- Seen: `book` exits 0 and prints `Ie-  su,ʻ  O  le`. With `--no-punctuation` it prints `Ie-  suʻ  O  le`. `o_ʻ a-va` is accepted too, as `o  _ʻ  a-  va`, and so is `Fa-ʻ a-fe-tai`.

**2. Three voices that agree on a repeat are blamed for it, if they end at different bars.**
- Input: `beats: 1`, and a verse of the four lines `[S] a a a`, `[A] a a a a`, `[T] a a a` and `[B] a a a a a`, under these voices:

      soprano  | d | r | m |
      alto     |: d :| r | m |
      tenor    |: d :| r |
      bass     |: d :| r | m | f |

- Right: the soprano is named for the repeat, as it is when the other three end together. NOTES.md says that most of the voices are taken as right, and three of the four have this repeat.
- Seen: `check` says "bar 1 (again), alto: the repeats differ, as the soprano is at bar 2", and the same of the tenor and the bass. The soprano isn't named, and nor are the tenor's missing bar and the bass's extra one. It takes slips in three voices, and the exit code is still 1.

**3. Only one half of a wrong divided bar is named, if the other half would fit by itself.**
- Input: `beats: 4` and `pickup: 1`, and a verse of nine syllables. The tenor is `| s | d:r:m:f | d:- || r:m:f ||`, and the others are `| s | d:r:m:f | d || r:m:f ||`.
- Right: the tenor's bars 3 and 4 are named. NOTES.md says "Both halves of a divided bar are named if either is wrong."
- Seen: only bar 3 is. Likewise, with no pickup and every voice `| d:r:m:f || s | d:r:m:f |`, only bar 2 is named, though the slip may be a beat too many in bar 1. The rule's wording may be what's at fault.

### For the owner to decide
These follow NOTES.md, but could hurt a user.

- **`--no-punctuation` drops a glottal stop that's typed as `‛` or `′`, without a word.** `‛O` prints as `O`, and `Fa′a-` as `Faa-`. A long vowel typed as `a‾` loses its mark too. SPEC.md says that these marks stay as typed, and `‛` looks just like `ʻ`. Should they stay where they touch a letter, as `'` does?
- **A verse's number, typed as a hymn book has it, joins the first syllable.** `1. Faʻa-fe-tai i` prints as `1.Faʻa-`, or `1Faʻa-` when it's bare, and nothing is named. Should it be refused, or left out?
- **A correct hymn can be named for its last bar, if its first bar is full and its last line has an upbeat.** In 4 beats, `| d:r:m:f | d:-:- |: s | d:r:m:f | d:-:- :|` fits. If it ends `| [1 d:-:- :| [2 d:-:- ||`, every voice gets "3 beats where there should be 4". So does `| d:r:m:f | d:-:- || s | d:r:m:f | d:-:- ||`. The last bar has to be filled out with a rest.
- **With no breaths, two slips can cancel out.** Under `| d:r:m:f | d:r:m:f |`, the lines `a b c` and `d e f g h` fit, with the second line a note early. Only breaths let `check` catch that.

## 2027-01-08, a second look, at ad1f8d1
Three more small bugs, each against a rule in NOTES.md. The first two give wrong advice after a single slip. No panic, lost syllable or slow run was found. The code hasn't changed since the review above, so its bugs are still open.

### What was tried
- 300 generated hymns with pickups, divided bars, repeats and endings, which all fit. Then 10,000 copies went through `check`, each with one slip in one voice: a bar or a bar line lost or added, a sign lost, or a `:|` added. No other voice was ever blamed, and no slip that changed the number of notes passed.
- 4,000 verses of jumbled signs, labels and odd characters. By hand, invisible characters, other glottal stops, and breaths, rests and holds where they meet endings.
- Odd command lines, and 2,000 folders in one run with few open files allowed. Hymns that share a tune by links. `compare` with no environment, and with stray Python files beside it.
- The Python store: piped into itself, over a link, and while `check` was reading the hymn.
- One bar of 40,000 beats, 100 verses of 1,000 bars, 5,000 repeats, a slip in each of 5,000 bars, and widths of 1 and a billion. `compare` took up to 4 s, and the other commands under 2 s.

### Bugs, worst first
Each hymn's heading is `title: T` and the lines given.

**1. After a slip in a repeat sign, a short bar that's right is told to be a full one.**
- Input: `beats: 4` and `pickup: 1`, and a verse of the two lines `|: a b c d e f :|` and `g h i j k l`. The soprano lacks a `:|`, and with it everything fits.

      soprano  | s | d:r:m:f | d:-:- | s | d:r:m:f | d:-:- ||
      others   | s | d:r:m:f | d:-:- :| s | d:r:m:f | d:-:- ||

- Right: bar 4 is told that nothing makes it up to 4, as bar 3 is. NOTES.md says that a bar "is told the length that it has in the voices that fit", and the heading's only if none does. Bar 4 has 1 beat in the other three voices, and they all fit.
- Seen: "bar 4, soprano: 1 beat where there should be 4". Adding those beats spoils a good bar, which is then named as "4 beats where the alto has 1" once the `:|` is back. A stray `:|` or a lost `|:` can do the same. The repeat is named too.

**2. One missing bar line gets good bars named, with the lengths of other bars.**
- Input: `beats: 4` and `pickup: 1`, and a verse of 16 syllables. The soprano has `:` for one bar line, and with that mended everything fits.

      soprano  | s | d:r:m:f : d:r:m:f | d:-:- || s | d:r:m:f | d:-:- |
      others   | s | d:r:m:f | d:r:m:f | d:-:- || s | d:r:m:f | d:-:- |

- Right: the soprano's bars 2 and 6 are named. NOTES.md says that for a missing bar line "the `!` is where that begins and where the voice ends".
- Seen: bars 3, 4 and 5 are named as well, with "3 beats where the alto has 4", "1 beat where the alto has 3" and "4 beats where the alto has 1". All three are right as typed.
- With a repeat, the second `!` is in the wrong place instead. In `examples/faafetai`, change the soprano's `m | f : l` to `m : f : l`. It gets "bar 4 (again), soprano: the repeats differ", though its signs are on the right notes, and no `!` where it ends. The rule's wording may be what's at fault.

**3. A glottal stop that's typed as `ꞌ` (U+A78C, the saltillo) and parted from its letter is sung as a syllable.**
- Input: `beats: 3`, every voice `| d:r:m |`, and the verse `le ꞌ a-va`, a slip for `le ꞌa-va`, which fits.
- Right: exit 2, as for `le ʻ a-va`. NOTES.md refuses a line "if a space parts a glottal stop or a long-vowel mark from its letter", and this is a glottal stop letter, though a rare one in Samoan.
- Seen: `book` prints `le  ꞌ  a-` under the three notes, says that there's no note for "va", and exits 1. The look-alikes `‛` and `′` aren't refused either: `le ‛ a-va` prints as `le‛  a-  va`, with exit 0. That goes with the first question above.

### For the owner to decide
These break no rule, but could hurt a user.

- **A voice that enters a line late sings the wrong lines, and only its last bar is named.** Take the lines `a b`, `c d`, `e f` and `g h`, with a breath after each, and a bass that rests through the first. Unless that line begins with `[SAT]`, the bass gets `a b` while the others sing `c d`, and so on to the end. The one finding is "bar 4, bass: verse 1 has no note for "g h"". Should it point to the phrase that's all rests?
- **The Python store replaces a good voice with one that the command refuses.** It stores `|: d : r : m : f |` without a word, and keeps no copy of the old file. `compare` then exits 0, but `check` exits 2 for the `|:` with no `:|`. A store also resets the file's permissions, so one that a group could edit (664) became 644.
- **Two hymns can't share a tune by links.** NOTES.md says so, but the message is "access is denied", after a paragraph on editing package.stet that's meant for a programmer.
- **Square brackets can't be typed in the words, even with `--no-punctuation`.** `a b [c] d` is refused. The ticket keeps refusals unchanged, but it also lists brackets among what's taken out, as README.md does.

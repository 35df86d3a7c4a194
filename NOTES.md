# Notes

## Rules that must always hold
1. Notes that sound together share a column, with each syllable under its own note.
2. No syllable is placed on a rest.
3. No syllable is dropped or moved out of order to make a verse fit. What doesn't fit is shown.
4. Long-vowel marks and glottal stop letters stay exactly as they were typed. None that touches its letter is lost or moved, even with `--no-punctuation`.
5. Unfolding the repeats loses no bar.
6. A bar whose beats don't fit is named, and so is a phrase with too many syllables or too few. Two slips in one phrase can cancel out.
7. The new reader finds the same notes as the Python one.
8. Every breath that a voice takes is on the sheet, once, in that voice's row, and no other is.
9. A double bar never excuses a bar that's too long, or two short bars that don't make exactly a full one.
10. On the hymn-book page, the first words beneath a voice's notes give it, for every verse, exactly the syllables that the verse's own sheet does, under the same notes.
11. A chorus typed once gives the same sheets as the same chorus typed in every verse. Its repeat signs pair up within it, so one that repeats from its own start needs a `|:` when it's typed in a verse.
12. Nothing that a verse's sheet names as not fitting is missing from the page or from `check`.
13. With `--no-punctuation`, every syllable is under the same note as without it, and the same bars are named.
14. One missing or extra bar line never gets another voice blamed.

## Other rules
These are the rules that neither SPEC.md nor README.md gives.

### Reading the files
- Notation that README.md doesn't define is refused, not guessed at. So is a file that isn't UTF-8, since guessing its encoding could change a long vowel.
- A voice's file that links outside its hymn's folder is refused, though the Python module reads it.
- A message that quotes a voice's notation, from the command or the Python module, shows each run of spaces, tabs and line breaks as one space. It adds `(is a bar line missing?)` just when there was a line break inside the quotation. A lone carriage return counts as one there.
- `compare` reads only the voices' files. It compares the bars as they're written, and names the first difference in each. No other command calls Python.

### Bars and beats
- Bars are numbered from 1 as they're written, so a pickup and each half of a divided bar have numbers. A bad bar inside a repeat is named each time that it's sung.
- Every bar has the heading's beats, with three exceptions: the pickup, a last bar that leaves out the pickup (the hymn's, or that of the repeat which it closes), and the halves of a divided bar. The voices have to agree on which they use.
- A divided bar is two short bars that make a full one across a repeat sign, a double bar or the jump past a first ending, which needs no `[2` after it. Halves that don't make a full bar, and the pieces of a bar that's cut in three, are each named unless they fit by themselves.
- A double bar is two bar lines that touch. One that ends a line, with another that begins the next, is a plain bar line. A double bar matters only where it divides a bar.
- A `_` straight after a rest, and a `-` that begins a voice, are named as not fitting.

### Comparing the voices
- Where the voices differ, most of them are taken as right, and the highest voice in a tie. That goes for a bar's length, and for the order of the bars, which is compared whole. So voices with the same repeats don't count as agreeing if they end at different bars.
- A bar's length is set against the same written bar in the voices that fit the heading there. A voice that's elsewhere in its repeats counts by the first time that it sings the bar. But if the voices have different numbers of written bars, a bar that fits the heading is set only against the voices that are singing that written bar with it. A bar that doesn't fit is told the others' length, or the heading's if no voice counts.
- README.md's limit on comparing voices goes by the order in which bars are sung. The first bar that doesn't fit is still compared. A later one that doesn't fit is told the heading's length, and no later one has a say in what another voice is told.
- How early or late a voice ends is counted in bars as they're sung. A voice that's told that its repeats differ isn't also told of its end.

### Verses and the chorus
- Repeat signs and voice letters in the words apply to whole lines, and a repeat in the notes gets the same words again only if the verse says so. A `:|` with no `|:` goes back to the last `:|` in its block, or to the block's start. It's refused if that last `:|` is on a line that one of its voices doesn't sing.
- A phrase that's all rests uses up no line of the words. So a voice that rests through a line sings it late, unless the line's voice letters leave that voice out.
- The chorus's lines come after each verse's own. So a verse that lacks a line has the chorus a phrase early, and a slip in the chorus is named as the verses'.
- A second chorus, a chorus with no lines and a chorus with no verse are refused, with the number of the `Tali:` or `Chorus:` line. So is any other line that begins that way, in capitals or not, even in the heading. After voice letters or a `|:`, or with a space before its colon, `Tali` is a word to sing.
- A digit before a line's first vowel or consonant gets "leave out the number", in the chorus too, and even if the line has no letter. It may be any script's 0 to 9, but `²` and `①` aren't digits.

### Glottal stops, long vowels and punctuation
- A line is refused if a glottal stop or a long-vowel mark stands apart from its letter. A glottal stop still touches its letter across combining accents, or a macron typed as `¯` or `ˉ`. A single quote, or an accent other than the combining macron, needn't touch a letter, so `fa-'-a` is printed with the quote under the note before its vowel. But one is refused where it could end up on another word: before its word's first syllable, or in a word with none, as in `le ' a-va`. So is a combining accent that begins a word.
- Punctuation that stands alone takes no note, and joins the syllable before it, or the first one in its line.
- `--no-punctuation` takes out a single quote only if it has nothing beside it in its syllable but other punctuation. So `heav’n` and `fa-'-a` keep theirs, `men!’` loses it, and `‘‘Ia` loses the first.
- The hyphens and dashes that divide syllables are `-` and U+2010 to U+2014. They and `_` never count as punctuation, even at either end of a line, but other dashes do. Digits, and symbols such as `+` and `~`, aren't punctuation.

### Printing
- Double bars and repeat signs are printed as plain bar lines. A bar that's wider than the page is printed whole.
- After a bar of the wrong length, the voices start level again at the next bar line. So a voice that's missing a bar line is printed a bar early from there on.
- A breath is printed as a space and `/`, each time that it's sung, and counts toward the width of its column and of the page.
- The hymn-book page's margin is one character wider than the highest verse number, in every system, and counts toward the page's width. The words of a hymn with one verse have no number.
- The page compares rows of words exactly as they're printed, so a macron that's typed in two ways makes two different rows.
- Neighboring voices with no words in a system share one empty row, under the lowest of them. The bass's is printed too, before the blank line that ends the system.
- `check` and `book` list the beats' findings first, and then each verse's, from the soprano down. One that's listed as `each verse` stands where verse 1's would, and one that only some verses have is listed for each of them. Two like slips in one bar of one voice are two findings, even if they read the same, so `each verse` can be listed twice. If only some verses have the second, it's listed under their own numbers.

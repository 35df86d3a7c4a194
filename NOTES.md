# Notes

## Open questions
- Should `‾` count as a macron when a glottal stop comes next? For now it's a single quote in every rule, as the owner asked. So `ta‾ʻ-u` is refused though `tāʻ-u` isn't, and a word that ends `a‾′` loses its `′` with `--no-punctuation`. `ta‾ʻu`, `ta‾-ʻu` and `ta‾′u` are all kept.

## Rules that must always hold
1. Notes that sound together share a column, with each syllable under its own note.
2. No syllable is placed on a rest.
3. No syllable is dropped or moved out of order to make a verse fit. What doesn't fit is shown.
4. Long-vowel marks and glottal stop letters stay exactly as they were typed. None that touches its letter is lost or moved, even with `--no-punctuation`.
5. Unfolding the repeats loses no bar.
6. A bar whose beats don't fit is named, and so is a phrase with too many syllables or too few. Two slips in one phrase can cancel out.
7. The new reader finds the same notes as the Python one.
8. Every breath that a voice takes is on the sheet, once, in that voice's row, and no other is.
9. A double bar never excuses a bar that's too long, or two short bars that don't make exactly a full one.
10. On the hymn-book page, the first words beneath a voice's notes give it, for every verse, exactly the syllables that the verse's own sheet does, under the same notes.
11. A chorus typed once gives the same sheets as the same chorus typed in every verse. Its repeat signs pair up within it, so one that repeats from its own start needs a `|:` when it's typed in a verse.
12. Nothing that a verse's sheet names as not fitting is missing from the page or from `check`.
13. With `--no-punctuation`, every syllable is under the same note as without it, and the same bars are named.
14. One missing or extra bar line never gets another voice blamed.

## Other rules
- The notation is what README.md defines. Anything else is refused, not guessed at.
- Every bar has the heading's beats, with three exceptions: the pickup, a last bar that leaves out the pickup (the hymn's, or that of the repeat which it closes), and two short bars that make a full one across a repeat sign or a double bar. The voices have to agree on which they use.
- A double bar is two bar lines that touch. One that ends a line, with another that begins the next, is a plain bar line.
- Every voice needs the double bar that divides a bar, and a voice without it is named. A double bar anywhere else changes nothing, and a sheet prints each as a plain bar line, as it does a repeat sign.
- A bar that's cut in three is named, whichever signs cut it.
- Bars are numbered from 1 as they're written, so a pickup and each half of a divided bar have numbers. A bad bar inside a repeat is named each time that it's sung.
- A first ending needs no `[2` after it. The jump past it counts as crossing a repeat sign.
- A bar of the wrong length is told the length that the same written bar has in the voices that fit there, wherever they are in their repeats. If none does, it's told the heading's. A voice that's elsewhere in its repeats is judged by the first time that it sings the bar.
- If the voices have different numbers of written bars, a bar that fits the heading is compared only with the voices that are singing the same written bar with it.
- If the halves of a divided bar don't make a full one, each is named unless it fits by itself, as a full bar or as a last bar that leaves out the pickup.
- After a bar of the wrong length, the voices start level again at the next bar line. So a voice that's missing a bar line is printed a bar early from there on.
- README.md's limit on comparing voices goes by the order in which bars are sung. The first bar that doesn't fit is still compared. A later one that doesn't fit is told the heading's length, and none has a say in what another voice is told.
- How early or late a voice ends is counted in bars as they're sung. A voice that's told that its repeats differ isn't also told of its end.
- If the voices differ in a bar's length, most of them are taken as right, and the highest voice in a tie. The same goes for the order of their bars, which is compared whole, from start to end. So voices with the same repeats don't count as agreeing if they end at different bars.
- A `_` straight after a rest, and a `-` that begins a voice, are named as not fitting.
- A breath is printed as a space and `/` after its note, hold or rest, each time that it's sung. If that goes on as a bare `-`, the `/` follows the last bare `-`. It counts toward the width of its column and of the page.
- A phrase that's all rests uses up no line of the words. So a voice that rests through a line sings it late, unless the line's voice letters leave that voice out.
- Punctuation that stands alone takes no note, and joins the syllable before it, or the first one in its line.
- A digit before a line's first vowel or consonant gets "leave out the number", in the chorus too, and even if the line has no letter. It may be any script's 0 to 9, but `²` and `①` aren't digits.
- Repeat signs and voice letters in the words apply to whole lines.
- The chorus's lines come after each verse's own, wherever it's typed. So a verse that lacks a line has the chorus a phrase early, and a slip in the chorus is named as the verses'.
- A second chorus, a chorus with no lines and a chorus with no verse are refused, with the number of the `Tali:` or `Chorus:` line. So is any other line that begins that way, in capitals or not, even in the heading. After voice letters or a `|:`, or with a space before its colon, `Tali` is a word to sing.
- A repeat sings the same words again only if the verse says so.
- In a verse or the chorus, a `:|` with no `|:` goes back to the last `:|` in that block, or its start. It's refused if that last `:|` is on a line that one of its voices doesn't sing.
- A file that isn't UTF-8 is refused, since guessing its encoding could change a long vowel.
- A voice's file that links outside its hymn's folder is refused, though the Python module reads it.
- A message that quotes a voice's notation, from the command or the Python module, shows each run of spaces, tabs and line breaks as one space. It adds `(is a bar line missing?)` just when there was a line break inside the quotation. A lone carriage return counts as one there.
- A line is refused if a space parts a glottal stop or a long-vowel mark from its letter, as in `le ʻ a-va`, since the mark could end up on another word. A single quote counts as a glottal stop there, unless it comes after a letter or `_` in its own word, as in `su,’ O`.
- `fa-'-a`, with a single quote, is printed as typed, so the quote is under the note before its vowel.
- A glottal stop still touches its letter across combining accents, or a macron typed as `¯` or `ˉ`. The combining macron is the only accent that's refused after a hyphen or punctuation.
- With `--no-punctuation`, a single quote that could be a glottal stop stays, so `‘A-men’` keeps its quotes and `heav’n` its apostrophe. One goes only if it has nothing beside it in its syllable but other punctuation, not counting a dividing hyphen or `_`. So `fa-'-a` keeps it, `men!’` loses it, and `‘‘Ia` loses the first.
- The hyphens and dashes that `--no-punctuation` keeps are the kinds that divide syllables, `-` and U+2010 to U+2014, even at either end of a line. Other dashes go. Digits, and symbols such as `+` and `~`, aren't punctuation.
- A bar that's wider than the page is printed whole.
- The hymn-book page's margin is one character wider than the highest verse number, in every system, and counts toward the page's width.
- The page compares rows of words exactly as they're printed, so a macron that's typed in two ways makes two different rows. The words of a hymn with one verse have no number.
- Neighboring voices with no words in a system share one empty row, under the lowest of them. The bass's is printed too, before the blank line that ends the system.
- `check` and `book` list the beats' findings first, and then each verse's, from the soprano down. One that all of two or more verses have is listed where verse 1's would be, as `each verse`. One that only some have is listed for each of them.
- Two like slips in one bar of one voice are two findings, even if they read the same, so `each verse` can be listed twice. If only some verses have the second, it's listed under their own numbers.
- The notes are compared in two senses. `compare` sets the new reader's against the Python reader's, and `check` sets the four voices' bars against each other.
- Only `compare` calls Python, and it doesn't read hymn.txt. It compares the bars as they're written, and names the first difference in each.

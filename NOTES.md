# Notes

## Open questions
- **Is this the choirmaster's notation?** SPEC.md gives no sample. README.md defines a notation based on tonic sol-fa, and anything else is refused, not guessed at. Try it on real pages before typing in the book: printed sol-fa often leaves a rest blank and writes a low note as `s,`, where this has `0` and `s1`.
- **What does "compares the notes" compare?** Both readings are built. `compare` sets the new reader's notes against the Python reader's, and `check` sets the four voices' bars against each other.
- **Does a repeat sing the same words again?** Only if the verse says so, since some tunes repeat with new words.

## Rules that must always hold
1. Notes that sound together share a column.
2. No syllable is placed on a rest.
3. No syllable is dropped or moved out of order to make a verse fit. What doesn't fit is shown.
4. Long-vowel marks and glottal stop letters stay exactly as they were typed.
5. Unfolding the repeats loses no bar.
6. A bar whose words or beats don't fit is named.
7. The new reader finds the same notes as the Python one.

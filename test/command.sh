#!/bin/sh
# Stores hymns with the Python module, and reads them with the built command.
set -e
project=$(dirname "$0")/..
example=$project/examples/faafetai
store() { python3 -B "$project/legacy/voices.py" store "$@"; }

for voice in soprano alto tenor bass; do store pese $voice < "$example/$voice.txt"; done
cp "$example/hymn.txt" pese/
test "$("$PROGRAM" compare pese)" = 'pese: both readers find the same notes'
test "$("$PROGRAM" check pese)" = 'pese: everything fits'
"$PROGRAM" sheet pese > sheet
grep -qxF 'S |d     :r   :m   :m |f  :l  :s   ._f :m / |m  :s  :f   :m   |' sheet
grep -qxF '   Faʻa-  fe-  tai  i  le  A-  tu-      a    Lē  na  tā-  tou' sheet
grep -qxF '  5 (again)                     7' sheet

# A hymn with as many bars as a whole book.
for voice in soprano alto tenor bass; do yes '|: d : r._m : 0 : s / :|' | head -n 10000 | store long $voice; done
printf 'title: Long\nbeats: 4\n\n' > long/hymn.txt
yes '|: ʻIa mā-lō :|' | head -n 10000 >> long/hymn.txt
"$PROGRAM" compare long
"$PROGRAM" check long
"$PROGRAM" sheet long > sheet
test "$(grep -o 'lō' sheet | wc -l)" -eq 80000
test "$(grep -o ':s /' sheet | wc -l)" -eq 80000

# One missing bar line near the start blames none of the bars after it.
cp -R long slipped
sed '1s/.*/| d : r._m : 0 : s \/ : d : r._m : 0 : s \/ :|/; 2d' long/alto.txt > slipped/alto.txt
status=0
"$PROGRAM" check slipped > findings || status=$?
test $status -eq 1
diff - findings <<END
slipped: bar 1, alto: 8 beats where there should be 4
slipped: bar 1 (again), alto: 8 beats where there should be 4
slipped: bar 9999 (again), alto: ends 2 bars before the soprano
END

# The same tune with three verses, and a chorus for its second half that lacks a syllable a line.
{
  printf 'title: Long\nbeats: 4\n\nTali:\n'
  yes '|: A-le :|' | head -n 5000
  for word in mā-lō pe-se o-la; do echo; yes "|: ʻIa $word :|" | head -n 5000; done
} > long/hymn.txt
status=0
"$PROGRAM" book long > page || status=$?
test $status -eq 1
test "$(grep '^1 ' page | grep -o 'lō' | wc -l)" -eq 10000
test "$(grep -o ':s /' page | wc -l)" -eq 80000
test "$(grep -c '^! ' page)" -eq 40000
test "$(grep -c '^! .*: each verse has no syllable for 1 note$' page)" -eq 40000

# With punctuation typed all through it, its bare page is the same.
sed '4,$ { s/ʻIa/“ʻIa,/; s/A-le/(A-le!)/; s/ :|$/…” :|/; }' long/hymn.txt > punctuated
mv punctuated long/hymn.txt
test "$(grep -c '…”' long/hymn.txt)" -eq 20000
status=0
"$PROGRAM" book long --no-punctuation > bare || status=$?
test $status -eq 1
cmp page bare

#!/bin/sh
# Stores hymns with the Python module, and reads them with the built command.
set -e
project=$(dirname "$0")/..
example=$project/examples/faafetai
store() { python3 -B "$project/legacy/voices.py" store "$@"; }

for voice in soprano alto tenor bass; do store pese $voice < "$example/$voice.txt"; done
cp "$example/hymn.txt" pese/
test "$("$PROGRAM" compare pese)" = 'pese: both readers find the same notes'
test "$("$PROGRAM" check pese)" = 'pese: everything fits'
"$PROGRAM" sheet pese > sheet
grep -qxF 'S |d     :r   :m   :m |f  :l  :s   ._f :m / |m  :s  :f   :m   |' sheet
grep -qxF '   Faʻa-  fe-  tai  i  le  A-  tu-      a    Lē  na  tā-  tou' sheet
grep -qxF '  5 (again)                     7' sheet

# A hymn with as many bars as a whole book.
for voice in soprano alto tenor bass; do yes '|: d : r._m : 0 : s / :|' | head -n 10000 | store long $voice; done
printf 'title: Long\nbeats: 4\n\n' > long/hymn.txt
yes '|: ʻIa mā-lō :|' | head -n 10000 >> long/hymn.txt
"$PROGRAM" compare long
"$PROGRAM" check long
"$PROGRAM" sheet long > sheet
test "$(grep -o 'lō' sheet | wc -l)" -eq 80000
test "$(grep -o ':s /' sheet | wc -l)" -eq 80000

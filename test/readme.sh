#!/bin/sh
# Runs each command in README.md's console blocks, whose whole output has to be what's shown there.
set -e
project=$(dirname "$0")/..
cp -R "$project/examples" .
mkdir tmp
printf '#!/bin/sh\nexec "$PROGRAM" "$@"\n' > tmp/main
chmod +x tmp/main

sed -n '/^```console$/,/^```$/p' "$project/README.md" | grep -v '^```' > shown
test -s shown
sed -n 's/^\$ //p' shown | while read -r command; do
  printf '$ %s\n' "$command"

  # Only check is shown a hymn that doesn't fit.
  case $command in 'tmp/main check '*) expected=1 ;; *) expected=0 ;; esac
  status=0
  sh -c "$command" 2>&1 || status=$?
  test $status -eq $expected
done > printed
diff shown printed

#!/bin/sh
# Runs the commands in README.md's example on its journal, and expects the output that it shows.
set -eu

readme="$(dirname "$0")/../README.md"
block() { sed -n "/^\`\`\`$1\$/,/^\`\`\`\$/p" "$readme" | grep -v '^```'; }

block journal > journal.txt
block console > shown

sed -n 's|^\$ tmp/main ||p' shown | while read -r args; do
  echo "\$ tmp/main $args"
  "$PROGRAM" $args
  echo
done > printed

# A blank line follows each command's output, and the README has none after the last.
echo >> shown
diff shown printed

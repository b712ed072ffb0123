#!/bin/sh
# Adds the library to a new project, as a user would, and runs README.md's example there.
set -eu

library=$(cd "$(dirname "$0")/.." && pwd)
user=$(mktemp -d)
trap 'rm -rf "$user"' EXIT
cd "$user"

stet new . tool empty > /dev/null
stet add "$library" lab/seedlot
sed -n '/^```stet$/,/^```$/p' "$library/README.md" | grep -v '^```' > src/main.stet
[ "$(stet run src/main.stet)" = 'B1 may be sold as Breeder' ]

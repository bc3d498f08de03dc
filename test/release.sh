#!/bin/sh
# Builds and releases each of README.md's examples by its commands, as a new user would, and compares
# what they print with README.md. An importer proves the package's claims again, and gets none of
# proofs/found/.
set -eu
package=$(cd "$(dirname "$0")/.." && pwd)
work=$(mktemp -d)
trap 'rm -rf "$work"' EXIT

# Prints one of README.md's blocks of code, by its language and its position among those, from 1.
block() {
  awk -v fence="\`\`\`$1" -v wanted="$2" \
    'inside && /^```/ { exit } inside { print } $0 == fence && ++seen == wanted { inside = 1 }' \
    "$package/README.md"
}

cd "$work"
eval "$(block sh 1 | sed 's|PATH/TO/THIS/FOLDER|"$package"|')"
examples=$(grep -c '^```stet$' "$package/README.md")
for example in $(seq "$examples"); do
  block stet "$example" > src/main.stet
  block text "$example" > "$work/expected"

  # The last command runs the program, and those before it build it.
  eval "$(block sh 2 | sed '$d')"
  eval "$(block sh 2 | tail -n 1)" | diff "$work/expected" -

  stet release -o out/released
  out/released | diff "$work/expected" -
done

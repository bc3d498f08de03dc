#!/bin/sh
# Releases README.md's example as a new program would, and compares what it prints with README.md.
# An importer proves the package's claims again, and gets none of proofs/found/.
set -eu
package=$(cd "$(dirname "$0")/.." && pwd)
work=$(mktemp -d)
trap 'rm -rf "$work"' EXIT

# Prints README.md's first block of code in this language.
block() {
  awk -v fence="\`\`\`$1" 'inside && /^```/ { exit } inside { print } $0 == fence { inside = 1 }' \
    "$package/README.md"
}

cd "$work"
stet new example tool empty
cd example
stet add "$package" roads/rushhour
block stet > src/main.stet
stet release -o out/example
out/example > "$work/printed"
block text | diff - "$work/printed"

#!/bin/sh
# Builds each README example as a program of its own, and proves it. An importer proves this
# package's claims again under stricter rules, so they can pass here and still stop its release.
set -eu
package=$(cd "$(dirname "$0")/.." && pwd)
work=$(mktemp -d)
trap 'rm -rf "$work"' EXIT

# Prints the README's nth block in this language.
block() {
  awk -v fence="\`\`\`$1" -v n="$2" '
    /^```/ { inside = ($0 == fence && ++seen == n); next }
    inside
  ' "$package/README.md"
}

stet new "$work/user" tool empty
cd "$work/user"
stet add "$package" local/cleanup
for n in 1 2 3; do
  block stet $n > src/main.stet
  { block c $n; echo; } > "$work/expected"
  stet run src/main.stet | diff - "$work/expected"
  stet prove --fresh
done
stet prove deps --fresh

#!/bin/sh
# Builds the README's example as a program of its own, and proves it. An importer proves this
# package's claims again under stricter rules, so they can pass here and still stop its release.
set -eu
package=$(cd "$(dirname "$0")/.." && pwd)
work=$(mktemp -d)
trap 'rm -rf "$work"' EXIT

block() { sed -n "/^\`\`\`$1\$/,/^\`\`\`\$/p" "$package/README.md" | sed '1d;$d'; }

stet new "$work/user" tool empty
cd "$work/user"
stet add "$package" local/cleanup
block stet > src/main.stet
{ block c; echo; } > "$work/expected"
stet run src/main.stet | diff - "$work/expected"
stet prove --fresh
stet prove deps --fresh

#!/bin/sh
# Uses the library as its callers do: adds it to another project, and runs README.md's example there.
set -e
library=$(cd "$(dirname "$0")/.." && pwd)
caller=$(mktemp -d)
trap 'rm -rf "$caller"' EXIT
cd "$caller"

head -n 1 "$library/package.stet" > package.stet
awk '/^```/ { inside = $0 == "```stet"; next } inside' "$library/README.md" > example.stet
grep -q '^test ' example.stet
stet add "$library" county/benchtie
stet test example.stet

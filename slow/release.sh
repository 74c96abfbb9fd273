#!/bin/sh
# Releases callers that run programs. Each has to prove the whole simulator, which takes minutes, so
# run this by hand after changing a claim or a proof.
set -e
cd "$(dirname "$0")/.."
mkdir -p tmp

# Prints README.md's first block of this kind.
first_block() {
  awk -v fence="\`\`\`$1" 'inside && /^```/ { exit } inside { print } $0 == fence { inside = 1 }' README.md
}

first_block stet > tmp/example.main
{ first_block text; echo; } > tmp/example.expected  # A chart ends its own last line.
test/release.sh tmp/example.main tmp/example.expected

#!/bin/sh
# Runs README.md's `sh` blocks in order, and expects its `text` blocks as their output.
set -eu

blocks() { sed -n "/^\`\`\`$1\$/,/^\`\`\`\$/p" "$(dirname "$0")/../README.md" | grep -v '^```'; }

blocks sh > examples
blocks text > expected
mkdir tmp
ln -s "$PROGRAM" tmp/main
sh -e examples > output
diff expected output

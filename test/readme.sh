#!/bin/sh
# Runs README.md's example, and compares what it prints with what's shown there.
set -eu

block() { sed -n "/^\`\`\`$1\$/,/^\`\`\`\$/p" README.md | sed '1d;$d'; }

# The imports are pointed at this folder, since `stet add` would prove the whole package again.
mkdir -p tmp
block stet | sed 's|music/notewire/link|../link|; s|music/notewire|notewire|' > tmp/readme.stet
stet run tmp/readme.stet > tmp/readme.txt
block text | diff - tmp/readme.txt

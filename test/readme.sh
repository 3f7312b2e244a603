#!/bin/sh
# Adds the package to a new project, and checks that README.md's example prints what's shown. The
# other tests run inside this project, so they'd miss an import that only works here, such as one
# that starts with /.
set -eu

package=$PWD
scratch=$(mktemp -d)
trap 'rm -rf "$scratch"' EXIT

# Prints README.md's first block of code in a language.
first_block() {
  awk -v start="\`\`\`$1" 'found && /^```/ { exit } found; $0 == start { found = 1 }' \
    "$package/README.md"
}

cd "$scratch"
stet new board tool empty
cd board
stet add "$package" boards/nudge
first_block stet > src/main.stet
stet run > ../printed
first_block text | diff - ../printed

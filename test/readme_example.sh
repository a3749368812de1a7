#!/bin/sh
# Follows README.md's first steps in a new project, and checks that they print what it says.
set -eu

package=$PWD
scratch=$(mktemp -d)
trap 'rm -rf "$scratch"' EXIT

# Prints README.md's first block in a language.
block() { sed -n "/^\`\`\`$1\$/,/^\`\`\`\$/{p;/^\`\`\`\$/q;}" "$package/README.md" | sed '1d;$d'; }

cd "$scratch"
stet new app tool empty > /dev/null
cd app
stet add "$package" local/editions > /dev/null
block stet > src/main.stet
stet run > ../printed
block text | diff - ../printed

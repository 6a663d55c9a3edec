#!/bin/sh
# Adds the package to a new project, and proves and runs the README's example there. A program that
# imports the package proves some of its claims again, which can fail even if they pass here.
set -eu
package=$PWD
work=$(mktemp -d)
trap 'rm -rf "$work"' EXIT

readme_block() { sed -n "/^\`\`\`$1\$/,/^\`\`\`\$/p" "$package/README.md" | sed '1d;$d'; }

stet new "$work/user" tool empty
cd "$work/user"
stet add "$package" local/stepaudit
rm -f src/*.tests
readme_block stet > src/main.stet
stet prove
stet run src/main.stet > "$work/printed"
readme_block text | diff - "$work/printed"

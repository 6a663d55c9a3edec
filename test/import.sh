#!/bin/sh
# Adds the package to a new project, and runs the README's examples there. With --prove, which
# slow/import.sh gives, it proves them too.
set -eu
package=$PWD
work=$(mktemp -d)
trap 'rm -rf "$work"' EXIT

# Prints block number $2 of those in the language $1.
readme_block() {
  awk -v fence="\`\`\`$1" -v wanted="$2" '
    /^```/ { inside = $0 == fence && ++seen == wanted; next }
    inside
  ' "$package/README.md"
}

stet new "$work/user" tool empty
cd "$work/user"
stet add "$package" local/stepaudit
rm -f src/*.tests
for example in 1 2 3; do
  readme_block stet "$example" > src/main.stet
  if [ "${1:-}" = --prove ]; then stet prove; fi
  stet run src/main.stet > "$work/printed"
  readme_block text "$example" | diff - "$work/printed"
done

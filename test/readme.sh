#!/bin/sh
# Builds each of README.md's programs as it's shown, and checks that it prints the text after it.
set -eu

package=$PWD
program=$(mktemp -d)
trap 'rm -rf "$program"' EXIT
cd "$program"
stet new . tool empty > /dev/null
stet add "$package" bells/peal > /dev/null

# Prints README.md's nth block of a kind.
block() {
  awk -v fence="\`\`\`$1" -v wanted="$2" '
    /^```/ { inside = $0 == fence && ++seen == wanted; next }
    inside
  ' "$package/README.md"
}

count=$(grep -c '^```stet$' "$package/README.md")
for number in $(seq "$count"); do
  block stet "$number" > src/main.stet
  stet build
  tmp/main > printed.txt
  block text "$number" | diff - printed.txt
done

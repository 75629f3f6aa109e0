#!/bin/sh
# Runs all the code that users are given to copy, in a new project that has added the package. The
# compiler asks more of such a program than of one in this folder.
set -eu

package=$PWD
work=$(mktemp -d)
trap 'rm -rf "$work"' EXIT

stet build demo/main.stet --dev -o "$work/demo"
stet new "$work/game" tool empty
cd "$work/game"
stet add "$package" local/rebind

# Checks that src/main.stet builds, and prints just what's on standard input.
expect_output() {
  cat >"$work/expected"
  test -s "$work/expected"
  stet build src/main.stet --dev -o "$work/copy"
  "$work/copy" >"$work/printed"
  diff "$work/expected" "$work/printed"
}

# Prints a page's nth fenced block of one kind.
block() {
  awk -v fence="\`\`\`$2" -v n="$3" '
    $0 == "```" { inside = 0 }
    inside { print }
    $0 == fence { inside = (++seen == n) }
  ' "$package/$1"
}

# Each example is followed by a text block of what it prints.
for page in README.md REFERENCE.md; do
  count=$(grep -c '^```stet$' "$package/$page")
  for n in $(seq "$count"); do
    block "$page" stet "$n" >src/main.stet
    block "$page" text "$n" | expect_output
  done
done

for file in main.stet page.stet; do
  sed 's|^import rebind |import local/rebind |' "$package/demo/$file" >"src/$file"
done
"$work/demo" | expect_output

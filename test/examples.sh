#!/bin/sh
# Runs all the code that users are given to copy, in a new project that has added the package. The
# compiler asks more of such a program than of one in this folder.
set -eu

package=$PWD
work=$(mktemp -d)
trap 'rm -rf "$work"' EXIT

stet build demo/main.stet --dev -o "$work/demo"
stet new "$work/game" tool empty
cd "$work/game"
stet add "$package" local/rebind

# Checks that src/main.stet builds, and prints just what's on standard input.
expect_output() {
  cat >"$work/expected"
  test -s "$work/expected"
  stet build src/main.stet --dev -o "$work/copy"
  "$work/copy" >"$work/printed"
  diff "$work/expected" "$work/printed"
}

sed -n '/^```stet$/,/^```$/p' "$package/README.md" | grep -v '^```' >src/main.stet
expect_output <<'END'
Press a key, not Button Y
[swap, cancel]
Pause[0]: C
Crouch[0]: P
Can't reset: Crouch[0] and Pause[0] can be active together, and would share an input
Pause[0] was reset
Crouch[0] was reset
Entry 1 can't be read
Jump[0] was put back: device
END

for file in main.stet page.stet; do
  sed 's|^import rebind |import local/rebind |' "$package/demo/$file" >"src/$file"
done
"$work/demo" | expect_output

#!/bin/sh
# Copies the demo into a new project that has added the package, as a user would. The compiler asks
# more of such a program than of one in this folder, so only this shows that it works there.
set -eu

package=$PWD
work=$(mktemp -d)
trap 'rm -rf "$work"' EXIT

stet build demo/main.stet --dev -o "$work/demo"
"$work/demo" >"$work/expected"
test -s "$work/expected"

stet new "$work/game" tool empty
cd "$work/game"
stet add "$package" local/rebind
sed 's|^import rebind |import local/rebind |' "$package/demo/main.stet" >src/main.stet
stet build src/main.stet --dev -o "$work/copy"
"$work/copy" >"$work/printed"
diff "$work/expected" "$work/printed"

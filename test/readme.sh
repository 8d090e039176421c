#!/bin/sh
# Adds the package to a new program, as a user would, and runs the example in README.md. An import
# that only works inside this project would pass every other test. So would a `proved require` on a
# `pub` function, which makes each user prove the package again.
set -eu

package=$PWD
app=$(mktemp -d)
trap 'rm -rf "$app"' EXIT

stet new "$app/keyboard" tool empty > /dev/null
cd "$app/keyboard"
stet add "$package" local/streets
rm -f src/*.tests
sed -n '/^    import local/,/^    }/s/^    //p' "$package/README.md" > src/main.stet
stet run src/main.stet > printed
stet prove > proved
if grep '^Proved' proved; then exit 1; fi

printf '%s\n' "key ' '" "key 'W'" "ELM" "ELM ROAD" "ELMWOOD DRIVE" | diff - printed

# The package's own `never allocates` claims aren't checked for a program that imports it.
cat > src/main.stet <<'END'
import local/streets { Guide }

fn keystroke(guide: Guide, typed: Str) -> (Size, Char?) {
  claim never allocates

  matches = guide.search(typed)
  var last: Char? = none
  for letter in matches.letters() { last = letter }
  (matches.count(), last)
}

fn main() {
  stored = streets.encode(["ELM"])
  _ = keystroke(Guide.open(stored), "E")
}
END
stet prove

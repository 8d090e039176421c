#!/bin/sh
# Keeps an opened list between calls, in a new program, as a navigator would.
set -eu

package=$PWD
app=$(mktemp -d)
trap 'rm -rf "$app"' EXIT

stet new "$app/navigator" tool empty > /dev/null
cd "$app/navigator"
stet add "$package" local/streets
rm -f src/*.tests

cat > src/main.stet <<'END'
import local/streets { OwnedGuide }

type Navigator { list: OwnedGuide }

fn start() -> Navigator {
  stored = streets.encode_keyed(streets.latin_table(), ["St. John's Road", "Mühlenweg", "Mulde"])
  Navigator { list: OwnedGuide.open(stored) }
}

fn show_matches(navigator: Navigator, typed: Str) {
  guide = navigator.list.guide()
  matches = guide.search(typed)
  Console.print("{matches.first} to {matches.end}")
  Console.print(Text.from_chars(matches.letters().list()))
  for name in guide.names_in(matches.first, matches.end) { Console.print(name) }
  for at in matches.first..matches.end { Console.print("index {guide.callers_index(at)}") }
}

fn fill(navigator: Navigator, typed: Str) -> Str { navigator.list.guide().search(typed).fill() }

fn main() {
  navigator = start()
  show_matches(navigator, "MU")
  Console.print(fill(navigator, "s"))
}
END
stet run src/main.stet > printed
printf '%s\n' "0 to 2" HL Mühlenweg Mulde "index 1" "index 2" "T JOHNS ROAD" | diff - printed

#!/bin/sh
# Keeps an opened list between calls, as a navigator would: in a record of a new program, and then in
# a handle for another language, which can hold nothing that borrows.
set -eu
. test/new_program.sh

cat > src/main.stet <<'END'
import local/streets { OwnedGuide }

type Navigator { list: OwnedGuide }

fn start() -> Navigator {
  stored = streets.encode_keyed(streets.latin_table(), ["St. John's Road", "Mühlenweg", "Mulde"])
  Navigator { list: OwnedGuide.open(stored) }
}

fn show_matches(navigator: Navigator, typed: Str) {
  guide = navigator.list.guide()
  matches = guide.search(typed)
  Console.print("{matches.first} to {matches.end}")
  Console.print(Text.from_chars(matches.letters().list()))
  for name in guide.names_in(matches.first, matches.end) { Console.print(name) }
  for at in matches.first..matches.end { Console.print("index {guide.callers_index(at)}") }
}

fn fill(navigator: Navigator, typed: Str) -> Str { navigator.list.guide().search(typed).fill() }

fn main() {
  navigator = start()
  show_matches(navigator, "MU")
  Console.print(fill(navigator, "s"))
}
END
stet run src/main.stet > printed
printf '%s\n' "0 to 2" HL Mühlenweg Mulde "index 1" "index 2" "T JOHNS ROAD" | diff - printed

cat > src/navigator.stet <<'END'
import local/streets { Damaged, OwnedGuide, Unsorted }

export fn store(names: [Text]) -> List<u8> fails Unsorted { streets.encode(names) }

pub type Navigator { list: OwnedGuide }

export fn Navigator.new(take stored: List<u8>) -> Navigator fails Damaged {
  Navigator { list: OwnedGuide.open(stored) }
}

export fn Navigator.fill(self, typed: Str) -> Text { @list.guide().search(typed).fill() }
END
stet check src/navigator.stet --lib c,js,python
stet build --lib python src/navigator.stet -o dist/python
python3 -m zipfile -e dist/python/*.whl dist/site-packages

PYTHONPATH=dist/site-packages python3 -B - "$package/golden" <<'END'
import sys
from pathlib import Path
from stet_navigator import Damaged, Navigator

for file, typed, fill in [
    ("roads.slg1", "1999", " ROAD"),
    ("roads.slc2", "1999", " ROAD"),
    ("towns.slk3", "M", "UEhlenweg"),
]:
    stored = bytearray(Path(sys.argv[1], file).read_bytes())
    with Navigator(stored) as navigator:
        stored[:] = bytes(len(stored))  # The host is free to use its own memory again.
        assert navigator.fill(typed) == fill, file

try:
    Navigator(b"SLC")
except Damaged:
    pass
else:
    sys.exit("a damaged list opened")
END

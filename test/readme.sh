#!/bin/sh
# Runs the examples in README.md, in a new program. An import that only works inside this project
# would pass every other test. So would a `proved require` on a `pub` function, which makes each user
# prove the package again.
set -eu
. test/new_program.sh

run_example() {
  example "$1" > src/main.stet
  stet run src/main.stet > printed
  stet prove > proved
  if grep '^Proved' proved; then exit 1; fi
}

run_example "Getting started"
sed -n '/^It prints this:/,/^[^ I]/s/^    //p' "$package/README.md" | diff - printed
run_example "Keyed lists"
printf '%s\n' "key 'E'" "key 'L'" "Mühlenweg" "Mulde" "index 2" | diff - printed
run_example "The fill"
printf '%s\n' "'STATION '" "'STATION WAY'" | diff - printed
run_example "Plain lists"
printf '%s\n' "key ' '" "key 'W'" "ELM" "ELM ROAD" "ELMWOOD DRIVE" | diff - printed

# Makes an example into a module whose function is given the names, and what's typed.
open_example() {
  example "$2" | sed -e 's/\["[^]]*"\]/any_names/' -e "s/\"$3\"/any_typed/" \
    -e 's/^fn main()/pub fn run(any_names: [Text], any_typed: Str)/' > "src/$1.stet"
}

open_example first "Getting started" MUH
open_example keyed "Keyed lists" MU
open_example fill "The fill" SW
open_example plain "Plain lists" ELM
echo 'fn main() {}' > src/main.stet
cat > src/main.tests <<'END'
import system { FakeStdout }
import ./fill
import ./first
import ./keyed
import ./plain

type Example = first | keyed | fill | plain

fn printed_by(example: Example, names: [Text], typed: Str) -> List<Text> {
  var stdout = FakeStdout.new()
  with Console = edit stdout {
    match example {
      :first => first.run(names, typed)
      :keyed => keyed.run(names, typed)
      :fill => fill.run(names, typed)
      :plain => plain.run(names, typed)
    }
  }

  stdout.out.utf8_lossy().lines().map(line => "{line}")
}

// Returns the names and indexes that an example prints, without its keys, its fill or what's typed.
fn shown_by(example: Example, names: [Text], typed: Str) -> List<Text> {
  printed_by(example, names, typed).filter(line => not line.ends_with("'"))
}

test "no example shows a name or an index when nothing matches" {
  expect shown_by(each(Example.all), ["Elm", "Oak"], each("F", "Z")) == []
}

expect shown_by(:keyed, ["Elm", "Oak"], "E") == ["Elm", "index 0"]

test "the example that spells ü as UE finds it, whether it's composed or separate" {
  names: List<Text> = ["Muff", each("Mühlenweg", "Mu\u{308}hlenweg")]
  expect shown_by(:keyed, names, each("MUE", "Mü", "Mu\u{308}")) == ["Mühlenweg", "index 1"]
}

// These are their own spellings, and are so few that many names often match.
type Key = a | b | c

fn text_of(keys: [Key?]) -> Text { keys.map(key => key?.name else "").join("").upper_ascii() }

// Returns all that the first example should print.
fn screen_by_scan(names: [Text], typed: Str) -> List<Text> {
  numbered = List.filled_by(names.size, index => (names[index], index))
  matching = numbered.filter(((name, _)) => name.starts_with(typed)).sorted()
  rests: List<Text> = matching.map(((name, _)) => "{name[typed.size..]}")
  keys = Set.of(rests.filter_map(rest => rest.chars.first())).keys().sorted()
  var fill = "{rests.first() else ""}"
  for rest in rests { fill.truncate(rest.common_prefix(fill).size) }

  keys.map(key => "key '{key}'")
    + ["fill '{fill}'"]
    + matching.first_items(10).map(((name, index)) => "{name}, index {index}")
}

test "the first example shows no key, fill or name for any other text" (text: Text) {
  expect printed_by(:first, ["Elm", "Oak"], "Z{text}") == ["fill ''"]
}

test "each example shows just what a scan finds, whatever is typed" (
  drawn: List<(Key, [Key?; 2])>,
  keys: [Key?; 3],
) {
  names = drawn.repeat(each(1, 11)).map(((start, rest)) => text_of([start]) + text_of(rest)).sorted()
  typed = text_of(keys)
  matching = names.filter(name => name.starts_with(typed))
  expect shown_by(:plain, names, typed) == matching
  expect shown_by(:fill, names, typed) == []

  // A keyed list may be given in any order. This example shows a page, and its first name's index.
  given = names.reversed()
  var page = copy matching.first_items(10)
  if matching.first() is some(name) { page.push("index {try given.find(name)}") }
  expect shown_by(:keyed, given, typed) == page
  expect printed_by(:first, given, typed.lower_ascii()) == screen_by_scan(given, typed)
}
END
stet test
rm src/*

# The package's own `never allocates` claims aren't checked for a program that imports it.
cat > src/main.stet <<'END'
import local/streets { Guide, OwnedGuide }

fn keystroke(guide: Guide, typed: Str) -> (Size, Char?, Size?, Str) {
  claim never allocates

  matches = guide.search(typed)
  var last: Char? = none
  for letter in matches.letters() { last = letter }
  index: Size? = if matches.count() > 0 { guide.callers_index(matches.first) } else { none }
  (matches.count(), last, index, matches.fill())
}

fn owned_keystroke(list: OwnedGuide, typed: Str) -> (Size, Char?, Size?, Str) {
  claim never allocates

  keystroke(list.guide(), typed)
}

fn main() {
  stored = streets.encode(["ELM"])
  _ = keystroke(Guide.open(stored), "E")
  _ = owned_keystroke(OwnedGuide.open(stored), "E")
}
END
stet prove

// A list that owns its bytes has to answer and refuse just as one that borrows them.

import ./header
import ./helpers { in_each_layout }
import ./proved { Screen, screen_of }
import ./slow_keys { DrawnEntry, Letter }

// Compares every answer of a list that owns the bytes with that of one that borrows them.
fn expect_owned_as_borrowed(stored: [u8]) {
  (owned, borrowed) = (OwnedGuide.open(stored), Guide.open(stored))
  expect owned.guide().name_count() == borrowed.name_count()
  expect owned.guide().names().list() == borrowed.names().list()

  var tried = Set.of<Text>(["", "!"])
  for at, name in borrowed.names().list() {
    expect owned.guide().callers_index(at) == borrowed.callers_index(at)
    expect owned.guide().names_in(at, at + 1).list() == [name]
    for count in 1..=6 {
      tried.extend([name.first_chars(count), name.first_chars(count) + "!"])
    }
  }

  for typed in tried {
    expect screen_of(owned.guide(), typed) == screen_of(borrowed, typed)
  }
}

fn expect_refused_alike(damaged: [u8]) {
  _ = Guide.open(damaged) catch refusal {
    expect OwnedGuide.open(damaged) fails refusal
    return
  }

  panic("the list opened")
}

const golden_lists = embed "golden/"

test "each list in golden/ answers and is refused alike, whether it's owned or borrowed" {
  (_, stored) = golden_lists[each(0..golden_lists.size)]
  expect_owned_as_borrowed(stored)
  expect_refused_alike(stored[..3])

  var changed = copy stored
  changed[stored.size - 1] ^= 0x80
  expect_refused_alike(changed)
  header.seal(edit changed)
  expect_refused_alike(changed)
}

test "any list answers alike, whether it's owned or borrowed" (
  entries: List<DrawnEntry>,
  drawn: List<[Letter?; 4]>,
) {
  names = drawn.map(name => slow_keys.text_of(name))
  expect_owned_as_borrowed(encode_keyed(slow_keys.good_table(entries), names))
  for stored in in_each_layout(names.sorted()) { expect_owned_as_borrowed(stored) }
}

test "a copy goes on answering once the original has been replaced" {
  var original = OwnedGuide.open(encode_keyed(latin_table(), ["Oak", "Elm"]))
  kept = copy original
  original = OwnedGuide.open(encode(["ASH"]))

  expect screen_of(kept.guide(), "e") == Screen { first: 0, end: 1, letters: ['L'], fill: "LM" }
  expect kept.guide().callers_index(0) == 1
  expect screen_of(original.guide(), "").fill == "ASH"
}

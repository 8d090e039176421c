// Joins what is proved of each layout to the claims of a guide.

part of streets

proof fn as_a_scan(names: [[u8]], typed: [u8], first: Int, end: Int) {
  require scan.is_street_list(names), is_utf8(typed), scan.is_range(names, typed, first, end)
  claim names.has(typed) == (first < end and names[first].size == typed.size)
  claim scan.are_next_letters(names, typed, letter_proofs.letters_in(names, typed.size, first, end))

  letter_proofs.same_as_scan(names, typed, first, end)
}

// Once a beginning is longer than every name, the rest of what was typed makes no difference.
proof fn too_long_to_match(matches: Matches, names: [[u8]], beginning: [u8], typed: [u8]) {
  require matches.are_for(names, beginning), beginning.is_prefix_of(typed)
  require every name in names { name.size < beginning.size }
  claim matches.are_for(names, typed)

  prove every i in 0..names.size { names[i].less(typed) == names[i].less(beginning) } by {
    beginnings.apart(names[i], beginning, typed)
  }
}

// Keys that follow the spelling of the name at `position` spell themselves.
internal proof fn typing_on(guide: Guide, position: Int, typed: Str, more: [u8]) {
  require 0 <= position < guide.spellings().size, is_utf8(more)
  require guide.spellings()[position].starts_with(guide.spelled(typed) + more)
  claim guide.spelled(typed.bytes + more) == guide.spelled(typed) + more

  if guide.is_keyed() {
    spellings.typing_on(guide.table(), guide.listed_names()[position], typed, more)
  }
}

internal proof fn spelled_is_text(guide: Guide, typed: Str) {
  claim is_utf8(guide.spelled(typed))

  if guide.is_keyed() { spellings.spelled_is_plain(guide.table(), typed) }
}

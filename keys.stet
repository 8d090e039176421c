// Key tables, which say how a text is spelled on the keyboard. A table is stored in the order of
// its letters, so that a keystroke can bisect it. An entry is:
//
//   4 bytes   its letter, little-endian
//   1 byte    how many bytes its spelling has
//   16 bytes  the spelling in UTF-8, and then zeros

import ./model/key_format { has_entries, holds, is_entry, is_rising }
import ./model/spelling { entry_for, has_entry, is_bad_entry, is_good, replaced, spelled, tidied }
import ./proofs/key_entries
import ./proofs/spellings
import ./columns { max_name_size }

const max_letters = 4
const max_spelling_size = 4 * max_letters
const size_at = 4
const spelling_at = 5
const entry_size = spelling_at + max_spelling_size

// One letter, and the zero to four letters that spell it.
pub data KeyEntry { letter: Char, spelling: Text }

// The entry at this index is the table's first bad one.
pub data BadKeyEntry { index: Size }

pub BadKeyEntry is Shown {
  fn text(self) -> Text {
    "the key table's entry at index {@index} repeats an earlier entry's letter, "
      + "has over four letters, or uses a letter that has an entry"
  }
}

// Returns the stored form of a table.
pub fn write(entries: [KeyEntry]) -> List<u8> fails BadKeyEntry {
  claim succeeds == is_good(entries)
  claim if fails BadKeyEntry { index } { spelling.is_first_bad(entries, index) }
  claim if succeeds { holds(result, in_order(entries)) }
  claim never panics

  check(entries)
  sorted = in_order(entries)
  var bytes = List<u8>()
  for entry in sorted {
    proof utf8_chars_size(entry.spelling)
    bytes.extend(write_entry(entry))
  }

  bytes
}

fn check(entries: [KeyEntry]) fails BadKeyEntry {
  claim succeeds == is_good(entries)
  claim if fails BadKeyEntry { index } { spelling.is_first_bad(entries, index) }
  claim never panics

  letters = Set.of(entries.map(entry => entry.letter))
  prove every letter: Char { letters.has(letter) == has_entry(entries, Int(letter)) }
  var earlier = Set<Char>()
  for index, entry in entries {
    invariant every i in 0..index { not is_bad_entry(entries, i) }
    invariant every letter: Char {
      earlier.has(letter) == any i in 0..index { entries[i].letter == letter }
    }

    used = entry.spelling.char_list()
    prove used.size == utf8_chars(entry.spelling).size
    prove every k in 0..used.size { Int(used[k]) == utf8_chars(entry.spelling)[k] }
    if earlier.has(entry.letter) or used.size > max_letters or used.any(c => letters.has(c)) {
      prove is_bad_entry(entries, index)
      fail BadKeyEntry { index }
    }

    earlier.add(entry.letter)
  }
}

pub fn in_order(entries: [KeyEntry]) -> List<KeyEntry> {
  claim is_permutation(result, entries)
  claim if is_good(entries) { is_good(result) and is_rising(result) }
  claim if is_rising(entries) { result == entries }
  claim never panics
  claim terminates

  var sorted = copy entries
  sorted.sort_by_int(entry => Int(entry.letter))
  proof if is_good(entries) { key_entries.stays_good(entries, sorted) }

  sorted
}

fn write_entry(entry: KeyEntry) -> [u8; entry_size] {
  require entry.spelling.size <= max_spelling_size

  claim is_entry(result, entry)
  claim never panics

  var bytes = [u8(0); entry_size]
  bytes.store_le32(0, u32(Int(entry.letter)))
  bytes[size_at] = u8(entry.spelling.size)
  bytes[spelling_at..spelling_at + entry.spelling.size].copy_from(entry.spelling)
  bytes
}

fn read_entry(bytes: [u8]) -> KeyEntry? {
  require bytes.size == entry_size

  claim every entry: KeyEntry {
    if is_entry(bytes, entry) { result == entry }
  }

  claim never panics

  letter = try Char.of(bytes.load_le32(0))
  text = try bytes.slice(spelling_at, spelling_at + Int(bytes[size_at]))
  KeyEntry { letter, spelling: try text.utf8() }
}

// Undoes `write`, though other bytes may give entries too.
fn read(bytes: [u8]) -> List<KeyEntry>? {
  claim every table: List<KeyEntry> {
    if has_entries(bytes, table) { result == table }
  }

  claim never panics

  var entries = List<KeyEntry>()
  for index in 0..bytes.size / entry_size {
    invariant every table: List<KeyEntry> {
      if has_entries(bytes, table) { entries == table[..index] }
    }

    entries.push(try read_entry(entry_at(bytes, index)))
  }

  entries
}

inline fn entry_at(bytes: [u8], index: Size) -> [u8] {
  bytes[entry_size * index..entry_size * index + entry_size]
}

// A stored table that has been checked.
pub type Keys { pub readonly bytes: [u8], pub readonly entries: ProofOnly<List<KeyEntry>> }
  claim holds(@bytes, @entries)

// Views bytes that are known to hold these entries, with no check (owned.stet).
internal inline fn view(bytes: [u8], entries: ProofOnly<List<KeyEntry>>) -> Keys {
  from bytes
  proved require holds(bytes, entries)

  claim result.bytes == bytes, result.entries == entries

  Keys { bytes, entries }
}

// Returns none unless the bytes are just what `write` gives for some table.
pub fn open(bytes: [u8]) -> Keys? {
  claim if result is some(opened) { opened.bytes == bytes }
  claim every table: List<KeyEntry> {
    if holds(bytes, table) { result is some(opened) and opened.entries == table }
  }

  claim never panics

  entries = try read(bytes)
  again = write(entries) catch _ { return none }
  proof if holds(bytes, entries) { key_entries.same_bytes(again, bytes, entries) }
  if again != bytes { return none }
  view(bytes, proof_only(in_order(entries)))
}

inline fn Keys.code_at(self, index: Size) -> u32 {
  proved require index < @entries.size

  claim Int(result) == Int(@entries[index].letter)

  entry_at(@bytes, index).load_le32(0)
}

// Returns what spells a letter, or none if it has no entry.
inline fn Keys.look_up(self, letter: Char) -> [u8]? {
  claim match entry_for(@entries, Int(letter)) {
    some(entry) => result is some(text) and text == entry.spelling.bytes and text.size <= 16
    none => result is none
  }

  claim never panics

  code = u32(Int(letter))
  var low: Size = 0, count: Size = @bytes.size / entry_size
  if count == 0 { return none }
  while count > 1 {
    decreases count
    invariant every i in 0..@entries.size { @entries[i].letter != letter or low <= i < low + count }

    half = count / 2
    low = if @code_at(low + half) <= code { low + half } else { low }
    count -= half
  }

  if @code_at(low) != code { return none }
  found = entry_at(@bytes, low)
  found[spelling_at..spelling_at + Int(found[size_at])]
}

// Has room for the longest spelling that can be stored, and for one more letter's.
pub type Buffer = [u8; max_name_size + max_spelling_size]

pub inline fn blank_buffer() -> Buffer { [0; max_name_size + max_spelling_size] }

// Spells the text into the buffer, and returns the size. It stops once the spelling is longer than
// any that can be stored, since the rest can't change how it sorts among those.
pub fn Keys.spell(self, text: Str, edit buffer: Buffer) -> Size {
  claim result <= buffer.size, is_utf8(buffer[..result])
  claim buffer[..result].is_prefix_of(spelled(@entries, text))
  claim result > 254 or buffer[..result] == spelled(@entries, text)
  claim never panics

  var size: Size = 0, rest = text
  spec var done: List<u8> = []
  while size <= max_name_size {
    decreases rest.size

    // `done` is the letters so far, once they've been replaced, and the buffer has it tidied.
    invariant size <= buffer.size, buffer[..size] == tidied(done), is_utf8(done)
    invariant done + replaced(@entries, rest) == replaced(@entries, text)

    before = rest.bytes
    letter = rest.next_char() else break
    replacement = @look_up(letter) else before[..before.size - rest.size]
    size = add_tidily(edit buffer, size, replacement, proof_only(done))
    spec done = done + replacement
  }

  proof {
    spellings.tidied_begins(done, replaced(@entries, rest))
    spellings.tidied_is_text([], done)
  }

  size
}

// Adds some bytes after the first `start`, but no space that would come first or follow another.
// Returns the new size.
inline fn add_tidily(
  edit buffer: Buffer,
  start: Size,
  more: [u8],
  done: ProofOnly<List<u8>>,
) -> Size {
  proved require start + more.size <= buffer.size, buffer[..start] == tidied(done)

  claim result <= buffer.size, buffer[..result] == tidied(done + more)
  claim never panics

  var size = start
  for byte in more {
    if byte == ' ' and (size == 0 or buffer[size - 1] == ' ') { continue }
    buffer[size] = byte
    size += 1
  }

  size
}

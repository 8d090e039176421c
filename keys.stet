// Key tables, which say how a text is spelled on the keyboard. A table is stored in the order of
// its letters, so that a keystroke can bisect it. An entry is:
//
//   4 bytes   its letter, little-endian
//   1 byte    how many bytes its spelling has
//   16 bytes  the spelling in UTF-8, and then zeros

import ./columns { max_name_size }

const max_letters = 4
const max_spelling_size = 4 * max_letters
const size_at = 4
const spelling_at = 5
const entry_size = spelling_at + max_spelling_size

// One letter, and the zero to four letters that spell it.
pub data KeyEntry { letter: Char, spelling: Text }

// The entry at this index is the table's first bad one.
pub data BadKeyEntry { index: Size }

pub BadKeyEntry is Shown {
  fn text(self) -> Text {
    "the key table's entry at index {@index} repeats an earlier entry's letter, "
      + "has over four letters, or uses a letter that has an entry"
  }
}

// Returns the stored form of a table.
pub fn write(entries: [KeyEntry]) -> List<u8> fails BadKeyEntry {
  check(entries)
  var in_order = copy entries
  in_order.sort_by_int(entry => Int(entry.letter))

  var bytes = List<u8>()
  for entry in in_order {
    bytes.put_le32(u32(Int(entry.letter)))
    bytes.push(u8(entry.spelling.size))
    bytes.extend(entry.spelling)
    bytes.grow_by(max_spelling_size - entry.spelling.size, 0)
  }

  bytes
}

fn check(entries: [KeyEntry]) fails BadKeyEntry {
  letters = Set.of(entries.map(entry => entry.letter))
  var earlier = Set<Char>()
  for index, entry in entries {
    used = entry.spelling.char_list()
    if earlier.has(entry.letter) or used.size > max_letters or used.any(c => letters.has(c)) {
      fail BadKeyEntry { index }
    }

    earlier.add(entry.letter)
  }
}

// Undoes `write`. Other bytes may give entries too, so write those again to be sure of them.
pub fn read(bytes: [u8]) -> List<KeyEntry>? {
  var entries = List<KeyEntry>()
  for index in 0..bytes.size / entry_size {
    at = index * entry_size
    spelling = try bytes.slice(at + spelling_at, at + spelling_at + bytes[at + size_at])
    entries.push(KeyEntry {
      letter: try Char.of(code_at(bytes, index)),
      spelling: try spelling.utf8(),
    })
  }

  entries
}

// A view of what `write` returned.
pub type Keys { bytes: [u8] }

internal fn view(bytes: [u8]) -> Keys { Keys { bytes } }

inline fn code_at(bytes: [u8], index: Size) -> u32 { bytes.load_le32(index * entry_size) }

// Returns what spells a letter, or none if it has no entry.
inline fn Keys.look_up(self, letter: Char) -> [u8]? {
  code = u32(Int(letter))
  var low: Size = 0, count: Size = @bytes.size / entry_size
  if count == 0 { return none }
  while count > 1 {
    half = count / 2
    low = if code_at(@bytes, low + half) <= code { low + half } else { low }
    count -= half
  }

  if code_at(@bytes, low) != code { return none }
  at = low * entry_size
  @bytes[at + spelling_at..at + spelling_at + @bytes[at + size_at]]
}

// Has room for the longest spelling that can be stored, and for one more letter's.
pub type Buffer = [u8; max_name_size + max_spelling_size]

pub inline fn blank_buffer() -> Buffer { [0; max_name_size + max_spelling_size] }

// Spells the text into the buffer, and returns the size. It stops once the spelling is longer than
// any that can be stored, since the rest can't change how it sorts among those.
pub fn Keys.spell(self, text: Str, edit buffer: Buffer) -> Size {
  var size: Size = 0, rest = text
  while size <= max_name_size {
    before = rest.bytes
    letter = rest.next_char() else break
    for byte in @look_up(letter) else before[..before.size - rest.size] {
      if byte == ' ' and (size == 0 or buffer[size - 1] == ' ') { continue }
      buffer[size] = byte
      size += 1
    }
  }

  size
}

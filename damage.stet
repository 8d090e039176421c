// Why a list is refused when it's opened. This module is public so that a caller's export can pass
// a refusal on to another language.

pub module

// The last four have a right checksum, so their writer was probably at fault. `bad_entry` has the
// index of the name at which reading stopped, and `trailing_bytes` is any fault after the names.
// `bad_keyed_list` is any fault in the parts of a keyed list, or between them.
pub type Damaged =
  | not_a_list
  | bad_checksum
  | bad_count
  | bad_entry(Size)
  | trailing_bytes
  | bad_keyed_list

pub Damaged is Shown {
  fn text(self) -> Text {
    match self {
      :not_a_list => "the bytes don't begin with the header of a street list"
      :bad_checksum => "the street list doesn't match its checksum"
      :bad_count => "the street list is too short for its count of names"
      :bad_entry(index) =>
        "the list stops short, or its name at index {index} is malformed or out of order"
      :trailing_bytes => "there's more data after the list, or its directory is short or wrong"
      :bad_keyed_list =>
        "the keyed list is short, has more data, or isn't what storing its names would give"
    }
  }
}

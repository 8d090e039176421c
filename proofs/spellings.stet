// What's true of every spelling.

import ../keys { KeyEntry }
import ../model/spelling { entry_for, is_good, is_plain, replaced, spelled, tidied }
import ./letters

pub proof fn tidied_begins(text: [u8], more: [u8]) {
  decreases more.size
  claim tidied(text).is_prefix_of(tidied(text + more))

  if more.size > 0 { tidied_begins(text, more[..more.size - 1]) }
}

proof fn tidied_without_spaces(text: [u8], more: [u8]) {
  require every byte in more { byte != ' ' }
  decreases more.size
  claim tidied(text + more) == tidied(text) + more

  if more.size > 0 { tidied_without_spaces(text, more[..more.size - 1]) }
}

pub proof fn tidied_is_text(text: [u8], more: [u8]) {
  require is_utf8(tidied(text)), is_utf8(more)
  decreases more.size
  claim is_utf8(tidied(text + more))
  claim every code in utf8_chars(tidied(text + more)) {
    utf8_chars(tidied(text)).has(code) or utf8_chars(more).has(code)
  }

  if more.size > 0 {
    utf8_rest(more)
    size = utf8_width(more[0])
    letter = more[..size]
    utf8_chars_cut(more, size)
    utf8_join(tidied(text), letter)
    utf8_chars_join(tidied(text), letter)
    if more[0] == ' ' {
      prove (text + letter)[..text.size] == text
    } else {
      tidied_without_spaces(text, letter)
    }

    prove tidied(text + letter) == tidied(text) or tidied(text + letter) == tidied(text) + letter
    tidied_is_text(text + letter, more[size..])
    prove text + letter + more[size..] == text + more
  }
}

spec fn is_tidy(text: [u8]) -> Bool {
  every k in 0..text.size { text[k] != ' ' or (k > 0 and text[k - 1] != ' ') }
}

proof fn tidied_is_tidy(text: [u8]) {
  decreases text.size
  claim is_tidy(tidied(text))

  if text.size > 0 { tidied_is_tidy(text[..text.size - 1]) }
}

proof fn tidy_stays(text: [u8], more: [u8]) {
  require is_tidy(tidied(text) + more)
  decreases more.size
  claim tidied(text + more) == tidied(text) + more

  if more.size > 0 {
    most = more[..more.size - 1]
    tidy_stays(text, most)
  }
}

proof fn replaced_is_plain(table: [KeyEntry], text: [u8]) {
  require is_good(table), is_utf8(text)
  decreases text.size
  claim is_utf8(replaced(table, text)), is_plain(table, replaced(table, text))

  if text.size > 0 {
    size = utf8_width(text[0])
    replaced_is_plain(table, text[size..])
    first = if entry_for(table, utf8_point(text, 0)) is some(entry) {
      entry.spelling.bytes
    } else {
      text[..size]
    }

    utf8_join(first, replaced(table, text[size..]))
  }
}

proof fn plain_stays(table: [KeyEntry], text: [u8]) {
  require is_utf8(text), is_plain(table, text)
  decreases text.size
  claim replaced(table, text) == text

  if text.size > 0 { plain_stays(table, text[utf8_width(text[0])..]) }
}

proof fn replaced_join(table: [KeyEntry], text: [u8], more: [u8]) {
  require is_utf8(text)
  decreases text.size
  claim replaced(table, text + more) == replaced(table, text) + replaced(table, more)

  if text.size > 0 {
    utf8_rest(text)
    size = utf8_width(text[0])
    replaced_join(table, text[size..], more)
  }
}

// Keys that follow some name's spelling spell themselves.
pub proof fn typing_on(table: [KeyEntry], name: [u8], typed: [u8], more: [u8]) {
  require is_good(table), is_utf8(name), is_utf8(typed), is_utf8(more)
  require spelled(table, name).starts_with(spelled(table, typed) + more)
  claim spelled(table, typed + more) == spelled(table, typed) + more

  (whole, so_far) = (spelled(table, name), spelled(table, typed))
  spelled_is_plain(table, name)
  letters.text_ends_at_boundary(whole, so_far + more)
  utf8_chars_cut(whole, so_far.size + more.size)
  plain_stays(table, more)
  replaced_join(table, typed, more)
  tidy_stays(replaced(table, typed), more)
}

pub proof fn spelled_is_plain(table: [KeyEntry], text: [u8]) {
  require is_good(table), is_utf8(text)
  claim is_utf8(spelled(table, text)),
    is_plain(table, spelled(table, text)),
    is_tidy(spelled(table, text))

  replaced_is_plain(table, text)
  tidied_is_text([], replaced(table, text))
  tidied_is_tidy(replaced(table, text))
}

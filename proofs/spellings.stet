// What's true of every spelling.

import ../keys { KeyEntry }
import ../model/spelling { tidied }

pub proof fn tidied_begins(text: [u8], more: [u8]) {
  decreases more.size
  claim tidied(text).is_prefix_of(tidied(text + more))

  if more.size > 0 {
    tidied_begins(text, more[..more.size - 1])
    prove (text + more)[..text.size + more.size - 1] == text + more[..more.size - 1]
  }
}

pub proof fn tidied_without_spaces(text: [u8], more: [u8]) {
  require every byte in more { byte != ' ' }
  decreases more.size
  claim tidied(text + more) == tidied(text) + more

  if more.size > 0 {
    tidied_without_spaces(text, more[..more.size - 1])
    prove (text + more)[..text.size + more.size - 1] == text + more[..more.size - 1]
  }
}

pub proof fn tidied_is_text(text: [u8], more: [u8]) {
  require is_utf8(tidied(text)), is_utf8(more)
  decreases more.size
  claim is_utf8(tidied(text + more))

  if more.size > 0 {
    utf8_rest(more)
    size = utf8_width(more[0])
    letter = more[..size]
    utf8_chars_cut(more, size)
    utf8_join(tidied(text), letter)
    if more[0] == ' ' {
      prove (text + letter)[..text.size] == text
    } else {
      tidied_without_spaces(text, letter)
    }

    prove tidied(text + letter) == tidied(text) or tidied(text + letter) == tidied(text) + letter
    tidied_is_text(text + letter, more[size..])
    prove text + letter + more[size..] == text + more
  }
}

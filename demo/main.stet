// Draws a navigator's keyboard after each letter of its argument, with a dot for each key that
// leads nowhere. The list is keyed, so the keyboard needs no small letters, accents or punctuation.
// Any fill is shown in brackets, beside what's typed.

import streets { Guide }

const key_rows: List<Text> = ["1234567890", "QWERTYUIOP", "ASDFGHJKL", "ZXCVBNM "]
const names_shown = 3

const town: List<Text> = [
  "Mill Lane",
  "Main Street",
  "Market Square",
  "Market",
  "Maple Avenue",
  "Mühlenweg",
  "High Street",
  "Elm Road",
  "Elmwood Drive",
  "Station Road",
  "St. John's Road",
  "5th Avenue",
]

fn draw(guide: Guide, typed: Str) {
  matches = guide.search(typed)
  shown = guide.names_in(matches.first, min(matches.first + names_shown, matches.end)).list()
  fill = matches.fill()
  hint = if fill.is_empty() { "" } else { "[{fill}]" }
  Console.print("> {typed}_{hint}  {matches.count().with_noun("street", "streets")} {shown}")

  live_keys = matches.letters().list()
  for row in key_rows {
    var line = " "
    for key in row.chars {
      line.add(
        if not live_keys.has(key) { " ." } else if key == ' ' { " [space]" } else { " {key}" }
      )
    }

    Console.print(line)
  }

  if matches.is_whole_name { Console.print("  [OK]") }
}

fn main() {
  // A map maker does this once, and ships the bytes.
  stored = streets.encode_keyed(streets.latin_table(), town)

  // The navigator does this when it starts.
  guide = Guide.open(stored)

  typed = Env.args().map(word => word.text()).join(" ")
  for count in 0..=typed.char_count() { draw(guide, typed.first_chars(count)) }
}

// Times a country's list of invented streets: it's encoded and opened once, and then drivers type
// names from it. The digest covers every answer, so two builds that agree print the same one.
//
//   stet build bench/main.stet -o tmp/bench && tmp/bench [SHAPE [STREETS [KEYSTROKES]]]

import random { Rng }
import streets { Guide }
import ./invented

// `country` is the usual load. The others show whether tuning for it has hurt unusual lists.
type Shape = country | chinese | long | nested | same

const names_listed = 10

fn chinese_letter(edit rng: Rng) -> Char {
  Char.of(u32(0x4e00 + rng.below(1 + rng.below(500)))) else panic("it's a Chinese letter")
}

fn invent_name(shape: Shape, edit rng: Rng) -> Text {
  match shape {
    :country => invented.street(edit rng)
    :chinese => Text.from_chars(List.filled_by(4, _ => chinese_letter(edit rng))) + "路"
    :long => List.filled_by(4, _ => invented.street(edit rng)).join(", ")
    :nested => "A".repeat(rng.below(2000))
    :same => "HIGH STREET"
  }
}

// One name in 2,000 is a common one, which hundreds of towns have.
fn invent_names(shape: Shape, count: Size, edit rng: Rng) -> List<Text> {
  var names = List<Text>()
  names.reserve_exact(count)
  while names.size < count {
    towns = if rng.below(2000) == 0 { 100 + rng.below(400) } else { 1 }
    names.grow_by(min(towns, count - names.size), invent_name(shape, edit rng))
  }

  names.sort()
  names
}

type Screen { keystrokes: Size = 0, digest: Int = 0 }

fn Screen.show(edit self, guide: Guide, typed: Str, is_finished: Bool) {
  matches = guide.search(typed)
  var digest = @digest *% 31 +% matches.first +% 3 *% matches.end +% Int(matches.is_whole_name)
  for letter in matches.letters() { digest = digest *% 3 +% Int(letter) }
  if is_finished {
    for name in guide.names_in(matches.first, min(matches.first + names_listed, matches.end)) {
      digest = digest *% 3 +% name.size +% Int(name.bytes.last() else 0)
    }
  }

  @digest = digest
  @keystrokes += 1
}

// A driver types `name`, and presses a wrong key after `slip_at` bytes, if it has that many.
data Driver { name: Text, slip_at: Size }

fn invent_drivers(names: [Text], keystrokes: Size, edit rng: Rng) -> List<Driver> {
  var drivers = List<Driver>(), planned = 0
  while planned < keystrokes {
    name = names[rng.below(names.size)]
    slip_at = rng.below(2 * name.size + 1)
    planned += 1 + name.char_count() + Int(name.slice(0, slip_at) is not none)
    drivers.push(Driver { name, slip_at })
  }

  drivers
}

fn type_names(guide: Guide, drivers: [Driver]) -> Screen {
  var screen = Screen {}, mistyped = ""
  for driver in drivers {
    for size in 0..=driver.name.size {
      typed = driver.name.slice(0, size) else continue
      screen.show(guide, typed, size == driver.name.size)
      if size == driver.slip_at {
        mistyped.clear()
        mistyped.add("{typed}Q")
        screen.show(guide, mistyped, false)
      }
    }
  }

  screen
}

fn main() {
  args = Env.args().map(word => word.text())
  shape = Shape.from_name(args.get(0) else "country") else panic("that isn't a shape")
  street_count = (args.get(1) else "1000000").to_int() else panic("STREETS isn't a number")
  keystrokes = (args.get(2) else "5000000").to_int() else panic("KEYSTROKES isn't a number")

  var rng = random.new(1)
  names = invent_names(shape, street_count, edit rng)
  drivers = invent_drivers(names, keystrokes, edit rng)

  start = Clock.monotonic()
  stored = streets.encode(names)
  encoded = Clock.monotonic()
  guide = Guide.open(stored)
  opened = Clock.monotonic()
  screen = type_names(guide, drivers)
  typed = Clock.monotonic()

  Console.print("{screen.keystrokes} keystrokes, with digest {screen.digest}")
  Log.line(
    "{stored.size} bytes: encode {encoded - start}, open {opened - encoded}, type {typed - opened}"
  )
}

// Invents street names, for the bench and for test/million.stet. The bench's digest and that test's
// checksums depend on every draw here.

import random { Rng }

// Real names crowd behind a few openings, and many towns use the same ones.
const openings: List<Text> = ["", "", "", "", "NORTH ", "OLD ", "SAINT ", "RUE DE LA "]
const consonants = "BCDFGHJKLMNPRSTVWZŁŠ".char_list()
const vowels = "AAEEIIOOUYÄÉÖ".char_list()
const endings: List<Text> = ["", " AVENUE", " CLOSE", " LANE", " ROAD", " STREET", "STRAßE", "WEG"]

pub fn street(edit rng: Rng) -> Text {
  var name = copy openings[rng.below(openings.size)]
  for position in 0..3 + rng.below(6) {
    letters = if position % 2 == 0 { consonants[..] } else { vowels[..] }
    name.push_char(letters[rng.below(letters.size)])
  }

  name + endings[rng.below(endings.size)]
}

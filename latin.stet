// The ready-made key table, for names in Latin letters and a keyboard of capitals.

import ./keys { KeyEntry }

// Each spelling, and the letters that get it.
const groups: List<(Text, Text)> = [
  ("A", "ÀÁÂÃÄÅàáâãäåĀāĂăĄą"),
  ("AE", "Ææ"),
  ("C", "ÇçĆćĈĉĊċČč"),
  ("D", "ÐðĎďĐđ"),
  ("E", "ÈÉÊËèéêëĒēĔĕĖėĘęĚě"),
  ("G", "ĜĝĞğĠġĢģ"),
  ("H", "ĤĥĦħ"),
  ("I", "ÌÍÎÏìíîïĨĩĪīĬĭĮįİı"),
  ("IJ", "Ĳĳ"),
  ("J", "Ĵĵ"),
  ("K", "Ķķĸ"),
  ("L", "ĹĺĻļĽľĿŀŁł"),
  ("N", "ÑñŃńŅņŇňŉŊŋ"),
  ("O", "ÒÓÔÕÖØòóôõöøŌōŎŏŐő"),
  ("OE", "Œœ"),
  ("R", "ŔŕŖŗŘř"),
  ("S", "ŚśŜŝŞşŠšſȘș"),
  ("SS", "ßẞ"),
  ("T", "ŢţŤťŦŧȚț"),
  ("TH", "Þþ"),
  ("U", "ÙÚÛÜùúûüŨũŪūŬŭŮůŰűŲų"),
  ("W", "Ŵŵ"),
  ("Y", "ÝýÿŶŷŸ"),
  ("Z", "ŹźŻżŽž"),
  (" ", "-\u{2010}\u{2011}\u{2012}\u{2013}\u{2014}"),  // Hyphens and dashes
  (" ", "\u{a0}\u{202f}"),                             // No-break spaces
  ("", ".,'’"),
]

pub fn entries() -> List<KeyEntry> {
  var all = List<KeyEntry>()
  for letter in "abcdefghijklmnopqrstuvwxyz".chars {
    all.push(KeyEntry { letter, spelling: "{letter.upper_ascii()}" })
  }

  for (spelling, letters) in groups {
    for letter in letters.chars { all.push(KeyEntry { letter, spelling }) }
  }

  for code in 0x300..=0x36f {
    accent = Char.of(u32(code)) else panic("it's a combining accent")
    all.push(KeyEntry { letter: accent, spelling: "" })
  }

  all
}

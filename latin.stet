// The ready-made key table, for names in Latin letters and a keyboard of capitals.

import ./keys { KeyEntry }

// Each spelling, and the letters that get it.
const groups: List<(Text, Text)> = [
  ("A", "ÀÁÂÃÄÅàáâãäåĀāĂăĄą"),
  ("AE", "Ææ"),
  ("C", "ÇçĆćĈĉĊċČč"),
  ("D", "ÐðĎďĐđ"),
  ("E", "ÈÉÊËèéêëĒēĔĕĖėĘęĚě"),
  ("G", "ĜĝĞğĠġĢģ"),
  ("H", "ĤĥĦħ"),
  ("I", "ÌÍÎÏìíîïĨĩĪīĬĭĮįİı"),
  ("IJ", "Ĳĳ"),
  ("J", "Ĵĵ"),
  ("K", "Ķķĸ"),
  ("L", "ĹĺĻļĽľĿŀŁł"),
  ("N", "ÑñŃńŅņŇňŉŊŋ"),
  ("O", "ÒÓÔÕÖØòóôõöøŌōŎŏŐő"),
  ("OE", "Œœ"),
  ("R", "ŔŕŖŗŘř"),
  ("S", "ŚśŜŝŞşŠšſȘș"),
  ("SS", "ßẞ"),
  ("T", "ŢţŤťŦŧȚț"),
  ("TH", "Þþ"),
  ("U", "ÙÚÛÜùúûüŨũŪūŬŭŮůŰűŲų"),
  ("W", "Ŵŵ"),
  ("Y", "ÝýÿŶŷŸ"),
  ("Z", "ŹźŻżŽž"),
  (" ", "-\u{2010}\u{2011}\u{2012}\u{2013}\u{2014}"),  // Hyphens and dashes
  (" ", "\u{a0}\u{202f}"),                             // No-break spaces
  (" ", "(/"),
  ("", ".,·)"),
  ("", "'‘’\u{2bb}\u{2bc}`´"),  // Apostrophes, and what's written for them
  ("", "\"“”„«»"),
]

// The same for each letter from U+0180 to U+024F and U+1E00 to U+1EFF that isn't above, and that
// Unicode decomposes into accents and a letter that's spelled in A to Z.
const extended_groups: List<(Text, Text)> = [
  ("A", "ǍǎǞǟǠǡǺǻȀȁȂȃȦȧḀḁẠạẢảẤấẦầẨẩẪẫẬậẮắẰằẲẳẴẵẶặ"),
  ("AE", "ǢǣǼǽ"),
  ("B", "ḂḃḄḅḆḇ"),
  ("C", "Ḉḉ"),
  ("D", "ḊḋḌḍḎḏḐḑḒḓ"),
  ("E", "ȄȅȆȇȨȩḔḕḖḗḘḙḚḛḜḝẸẹẺẻẼẽẾếỀềỂểỄễỆệ"),
  ("F", "Ḟḟ"),
  ("G", "ǦǧǴǵḠḡ"),
  ("H", "ȞȟḢḣḤḥḦḧḨḩḪḫẖ"),
  ("I", "ǏǐȈȉȊȋḬḭḮḯỈỉỊị"),
  ("J", "ǰ"),
  ("K", "ǨǩḰḱḲḳḴḵ"),
  ("L", "ḶḷḸḹḺḻḼḽ"),
  ("M", "ḾḿṀṁṂṃ"),
  ("N", "ǸǹṄṅṆṇṈṉṊṋ"),
  ("O", "ƠơǑǒǪǫǬǭǾǿȌȍȎȏȪȫȬȭȮȯȰȱṌṍṎṏṐṑṒṓỌọỎỏỐốỒồỔổỖỗỘộỚớỜờỞởỠỡỢợ"),
  ("P", "ṔṕṖṗ"),
  ("R", "ȐȑȒȓṘṙṚṛṜṝṞṟ"),
  ("S", "ṠṡṢṣṤṥṦṧṨṩẛ"),
  ("T", "ṪṫṬṭṮṯṰṱẗ"),
  ("U", "ƯưǓǔǕǖǗǘǙǚǛǜȔȕȖȗṲṳṴṵṶṷṸṹṺṻỤụỦủỨứỪừỬửỮữỰự"),
  ("V", "ṼṽṾṿ"),
  ("W", "ẀẁẂẃẄẅẆẇẈẉẘ"),
  ("X", "ẊẋẌẍ"),
  ("Y", "ȲȳẎẏẙỲỳỴỵỶỷỸỹ"),
  ("Z", "ẐẑẒẓẔẕ"),
]

pub fn entries() -> List<KeyEntry> {
  var all = List<KeyEntry>()
  for letter in "abcdefghijklmnopqrstuvwxyz".chars {
    all.push(KeyEntry { letter, spelling: "{letter.upper_ascii()}" })
  }

  for (spelling, letters) in groups + extended_groups {
    for letter in letters.chars { all.push(KeyEntry { letter, spelling }) }
  }

  for code in 0x300..=0x36f {
    accent = Char.of(u32(code)) else panic("it's a combining accent")
    all.push(KeyEntry { letter: accent, spelling: "" })
  }

  all
}

// The claims are only as good as the words in model/scan.stet, so these work an example by hand.
const names: List<Text> = ["ASH", "ELM", "ELM", "ELM ST", "ELMÄ", "ELMÖ", "OAK"]

expect listed_after_storing(names) == names

expect typed_after_storing(names, "ELM")
  == Screen { first: 1, end: 6, is_whole_name: true, letters: [' ', 'Ä', 'Ö'], fill: "" }

expect typed_after_storing(names, "FIR")
  == Screen { first: 6, end: 6, is_whole_name: false, letters: [], fill: "" }

expect typed_after_storing(names, "E")
  == Screen { first: 1, end: 6, is_whole_name: false, letters: ['L'], fill: "LM" }

// This does the same for model/spelling.stet and model/listing.stet.
expect used_after_keying(
  streets.latin_table(),
  ["St. Ann", "Oak", "St - Éloi", "Oak", "OAK"],
  " st--",
)
  == KeyedUse {
    names: ["OAK", "Oak", "Oak", "St. Ann", "St - Éloi"],
    indexes: [4, 1, 3, 0, 2],
    screen: Screen { first: 3, end: 5, is_whole_name: false, letters: ['A', 'E'], fill: "" },
  }

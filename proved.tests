// The claims are only as good as the words in model/scan.stet, so these work an example by hand.
const names: List<Text> = ["ASH", "ELM", "ELM", "ELM ST", "ELMÄ", "ELMÖ", "OAK"]

expect listed_after_storing(names) == names

expect typed_after_storing(names, "ELM")
  == Screen { first: 1, end: 6, is_whole_name: true, letters: [' ', 'Ä', 'Ö'] }

expect typed_after_storing(names, "FIR")
  == Screen { first: 6, end: 6, is_whole_name: false, letters: [] }

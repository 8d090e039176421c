import ./helpers { written_in_columns }

// "", "E", "EL" and "ELM" are busy, and "O" is one name short of it.
fn elms_and_oaks() -> List<Text> {
  others: List<Text> = ["ELM ST", "ELMÄ", "ELMÖ", "ELM東", "ELM松", "ELM𠮷", "EMU"]
  List.filled(max_bucket_size, "ELM") + others + List.filled(max_bucket_size, "OAK")
}

test "a busy beginning has its answer, and any other is sent to its bucket" {
  stored = written_in_columns(elms_and_oaks())
  list = columns.open(stored)
  bytes = write(list) else panic("it's small")
  directory = open(list, bytes) else panic("it was just written")
  oaks = max_bucket_size + 7

  :busy(elm) = directory.look_up("ELM") else panic("ELM is busy")
  expect (elm.first, elm.end, elm.is_whole_name) == (0, oaks - 1, true)
  expect elm.letters.load_le32s(code => Int(code)) == " ÄÖ東松𠮷".char_list().map(c => Int(c))

  :bucket(bucket) = directory.look_up("OX") else panic("O has a bucket")
  expect bucket == Bucket { first: oaks, count: max_bucket_size, depth: 1 }

  // "AK", with 1 added to each.
  expect directory.previews_from(oaks.ceil_div(block_size)).load_le32(0) == 0x424c_0000

  expect directory.look_up(each("A", "EA")) is :nowhere(0)
  expect directory.look_up(each("FIR", "EX")) is :nowhere(at) and at == oaks
}

test "a directory that's changed, cut short or added to is refused" {
  stored = written_in_columns(elms_and_oaks())
  list = columns.open(stored)
  var bytes = write(list) else panic("it's small")
  expect open(list, bytes + [0]) is none
  for at in 0..bytes.size {
    expect open(list, bytes[..at]) is none
    bytes[at] ^= 1
    expect open(list, bytes) is none
    bytes[at] ^= 1
  }
}

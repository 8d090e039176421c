test "a chunk begins with the bytes that it was made from" {
  for count in 0..=40 {
    bytes = List.filled_by(count, i => u8(i + 1))
    expect first_of(bytes).starts_with(bytes.first_items(size))
  }
}

test "UTF-8 is judged as the standard library judges it" {
  edges = [u8(0), 0x7f, 0x80, 0xa0, 0xbf, 0xc0, 0xc1, 0xc2, 0xdf, 0xe0, 0xed, 0xff]
  at = each(0, 29, 30, 31)
  var bytes = [u8('A'); 40]
  for triple in 0..edges.size.pow(3) {
    for k in 0..3 {
      bytes[at + k] = edges[triple / edges.size.pow(k) % edges.size]
    }

    for count in at..=at + 4 {
      expect is_utf8(bytes, u8(count)) == (bytes[..count].utf8() is not none)
    }
  }
}

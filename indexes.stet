// The caller's index of each name in a keyed list. They're big-endian, and each takes as many bytes
// as the count of names would, which is three for a million.

fn width_for(count: Size) -> Size { u64(count).bit_width().ceil_div(8) }

// Each index has to be less than their count.
pub fn write(indexes: [Size]) -> List<u8> {
  width = width_for(indexes.size)
  var bytes = List<u8>()
  for index in indexes { bytes.extend(u64(index).be_bytes()[8 - width..]) }
  bytes
}

pub type Indexes { bytes: [u8], width: Size }

// Returns none unless the bytes are the right size for this many.
pub fn open(bytes: [u8], count: Size) -> Indexes? {
  width = width_for(count)
  if bytes.size != count * width { return none }
  Indexes { bytes, width }
}

pub fn Indexes.at(self, position: Size) -> Size {
  var index: Size = 0
  for byte in @bytes[position * @width..(position + 1) * @width] { index = 256 * index + byte }
  index
}

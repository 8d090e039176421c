// The caller's index of each name in a keyed list. They're big-endian, and each takes as many bytes
// as the count of names would, which is three for a million.

type Width = Int where 0 <= it <= 8

fn width_for(count: Size) -> Width {
  claim count < pow256(result), result < 8 or count == 1 << 56

  u64(count).bit_width().ceil_div(8)
}

spec fn index_in(bytes: [u8], width: Int, position: Int) -> Int {
  at = position * width
  if 0 <= at <= at + width <= bytes.size { big_endian(bytes[at..at + width]) } else { -1 }
}

pub spec fn is_sized_for(bytes: [u8], count: Size) -> Bool {
  bytes.size == count * width_for(count)
}

pub spec fn all_in(bytes: [u8], count: Size) -> [Int] {
  opaque

  claim result.size == count
  claim every i in 0..count { result[i] == index_in(bytes, width_for(count), i) }

  width = width_for(count)
  range_list(0, count).map(i => index_in(bytes, width, i))
}

internal fn write(indexes: [Int]) -> List<u8> {
  proved require every index in indexes { 0 <= index < indexes.size }

  claim is_sized_for(result, indexes.size), all_in(result, indexes.size) == indexes
  claim never panics

  width = width_for(indexes.size)
  var bytes = List<u8>()
  for _done, index in indexes {
    invariant bytes.size == _done * width
    invariant every i in 0.._done { index_in(bytes, width, i) == indexes[i] }

    word = u64(index).be_bytes()
    proof low_bytes(u64(index), width)
    bytes.extend(word[8 - width..])
  }

  bytes
}

proof fn low_bytes(number: u64, width: Width) {
  require number < pow256(width)
  claim big_endian(number.be_bytes()[8 - width..]) == number
}

pub type Indexes { bytes: [u8], width: Width, pub readonly all: ProofOnly<List<Int>> }
  claim @width < 8, @bytes.size == @all.size * @width
  claim every i in 0..@all.size { @all[i] == index_in(@bytes, @width, i) }

// Returns none unless the bytes are the right size for this many.
pub fn open(bytes: [u8], count: Size) -> Indexes? {
  claim (result is not none) == is_sized_for(bytes, count)
  claim if result is some(indexes) { indexes.all == all_in(bytes, count) }
  claim never panics

  width = width_for(count)
  if bytes.size != count * width { return none }
  Indexes { bytes, width, all: proof_only(all_in(bytes, count)) }
}

internal fn Indexes.at(self, position: Size) -> Size {
  proved require position < @all.size

  claim result == @all[position]
  claim never panics

  digits = @bytes[position * @width..position * @width + @width]
  var index: Size = 0
  for _done, digit in digits {
    invariant index == big_endian(digits[.._done])

    prove pow256(_done) <= 1 << 48
    index = 256 * index + digit
  }

  index
}

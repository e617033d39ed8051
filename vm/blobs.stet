// Runs of bytes that never change: texts, and numbers that are too large for a value.
//
// They are kept apart from the objects, which then fit in fewer cache lines. A blob is its size and
// then its bytes, padded to a whole number of units. A place counts units.
import ./membrane { Place }

pub const unit_bytes = 4

// A size is one byte, or else this byte and eight more.
const long = 255

// Blobs age as cells do.
pub data Blobs { bytes: List<u8> = [], old_top: Size = 0, survived_top: Size = 0 }

pub fn Blobs.top(self) -> Size { @bytes.size / unit_bytes }

// Returns where the blob's bytes start, and how many there are.
pub inline fn Blobs.span(self, place: Place) -> (Size, Size) {
  at = place * unit_bytes
  first = @bytes[at]
  if first != long { (at + 1, first) } else { (at + 9, Int(@bytes.load_le64(at + 1))) }
}

pub inline fn Blobs.get(self, place: Place) -> [u8] {
  (start, size) = @span(place)
  @bytes[start..start + size]
}

pub inline fn Blobs.units(self, place: Place) -> Int {
  (start, size) = @span(place)
  (start + size).ceil_div(unit_bytes) - place
}

// The sizes come first and the padding is zeros, so whole units can be compared.
pub inline fn Blobs.are_equal(self, a: Place, b: Place) -> Bool {
  for unit in 0..@units(a) {
    if @bytes.load_le32((a + unit) * unit_bytes) != @bytes.load_le32((b + unit) * unit_bytes) {
      return false
    }
  }

  true
}

inline fn size_bytes(size: Size) -> Int {
  if size < long { 1 } else { 9 }
}

// All that a blob of this size takes.
pub inline fn blob_bytes(size: Size) -> Int { (size_bytes(size) + size).round_up(unit_bytes) }

// Makes a blob of zeros. Returns its place, and where its bytes start.
pub inline fn Blobs.allocate(edit self, size: Size) -> (Size, Size) {
  at = @bytes.size
  @bytes.grow_to(at + blob_bytes(size), 0)
  @bytes[at] = u8(min(size, long))
  if size >= long { @bytes.store_le64(at + 1, u64(size)) }
  (at / unit_bytes, at + size_bytes(size))
}

pub fn Blobs.add(edit self, bytes: [u8]) -> Size {
  (place, start) = @allocate(bytes.size)
  @bytes[start..start + bytes.size].copy_from(bytes)
  place
}

test "a blob of any size is read back, and the next starts where it ends" {
  var blobs = Blobs {}
  bytes = List.filled_by(each(0..8) + each(0, 251), at => u8.wrap(at + 250))
  (first, second) = (blobs.add(bytes), blobs.add("next"))
  expect blobs.get(first) == bytes and blobs.get(second) == "next"
  (same, longer) = (blobs.add(bytes), blobs.add(bytes + [0]))
  expect blobs.are_equal(first, same) and not blobs.are_equal(longer, same)
  expect first + blobs.units(first) == second
}

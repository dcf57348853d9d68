// A buffer for text that's mostly numbers, which it writes four digits at a time.
import ./geometry { Point }

// Only the first `size` bytes count. The rest are kept, so that a store needn't grow the list.
pub type TextBuffer { bytes: List<u8> = [], size: Size = 0 }

pub fn TextBuffer.new(expected_size: Size) -> TextBuffer {
  TextBuffer { bytes: List.filled(expected_size, 0) }
}

pub fn TextBuffer.into_bytes(take self) -> List<u8> {
  @bytes.truncate(@size)
  take @bytes
}

// Returns the next bytes, for the caller to fill and then count.
inline fn TextBuffer.room(edit self, count: Size) -> edit [u8] {
  if @size + count > @bytes.size { @bytes.grow_to(@size + count + @size / 4, 0) }
  @bytes[@size..@size + count]
}

pub inline fn TextBuffer.add(edit self, text: [u8]) {
  @room(text.size).copy_from(text)
  @size += text.size
}

// Replaces the last byte, such as the comma after a list's last item.
pub inline fn TextBuffer.replace_last(edit self, byte: u8) { @bytes[@size - 1] = byte }

const eight_digits = 100_000_000
const sixteen_digits = eight_digits * eight_digits
type Natural = Int where 0 <= it < sixteen_digits

// An area is written with all of its digits, which a float might not hold.
pub inline fn TextBuffer.add_area(edit self, twice_area: i128) {
  require twice_area >= 0

  if twice_area >= 2 * sixteen_digits { return @add_huge_area(twice_area) }
  twice = Int(twice_area)
  edit out = @room(18)
  end = put_digits(edit out, 0, twice / 2)
  out[end..end + 2].copy_from(".5")
  @size += end + 2 * (twice % 2)
}

fn TextBuffer.add_huge_area(edit self, twice_area: i128) {
  @add(if twice_area % 2 == 0 { "{twice_area / 2}" } else { "{twice_area / 2}.5" })
}

const max_point_bytes = 40

// Adds "[x,y]," for each point.
pub inline fn TextBuffer.add_points(edit self, points: [Point]) {
  edit out = @room(max_point_bytes * points.size)
  var size: Size = 0
  for point in points {
    size += put_point(edit out[size..size + max_point_bytes], point)
  }

  @size += size
}

// Returns how many bytes it took.
inline fn put_point(edit out: [u8], point: Point) -> Size {
  require out.size == max_point_bytes

  out[..2].copy_from("[-")
  comma = put_digits(edit out, 1 + Int(point.x < 0), point.x.abs())
  out[comma..comma + 2].copy_from(",-")
  bracket = put_digits(edit out, comma + 1 + Int(point.y < 0), point.y.abs())
  out[bracket..bracket + 2].copy_from("],")
  bracket + 2
}

// Returns where the number ends. It may overwrite the rest of 16 bytes.
inline fn put_digits(edit out: [u8], at: Size, number: Natural) -> Size {
  require at + 16 <= out.size

  (high, low) = (number / eight_digits, number % eight_digits)
  if high == 0 { return put_without_zeros(edit out, at, eight_digits_of(low)) }

  high_digits = if high < 10_000 {
    0x3030_3030 | (u64(four_digits[high]) << 32)
  } else {
    eight_digits_of(high)
  }

  middle = put_without_zeros(edit out, at, high_digits)
  out.store_le32(middle, four_digits[low / 10_000])
  out.store_le32(middle + 4, four_digits[low % 10_000])
  middle + 8
}

// The digits of each number, with leading zeros, and the first one in the lowest byte.
const four_digits: List<u32> =
  List.filled_by(10_000, number => number.zero_pad(4).bytes.load_le32(0))

inline fn eight_digits_of(number: Int) -> u64 {
  u64(four_digits[number / 10_000]) | (u64(four_digits[number % 10_000]) << 32)
}

// Keeps the last digit, even if that's a zero.
inline fn put_without_zeros(edit out: [u8], at: Size, digits: u64) -> Size {
  zeros: u64 = 0x3030_3030_3030_3030
  skipped = ((digits ^ zeros) | (1 << 56)).trailing_zeros() / 8
  out.store_le64(at, digits >> (8 * skipped))
  at + 8 - skipped
}

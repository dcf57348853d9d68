// Reads corners and cells quickly, where many lines differ only in their digits.
//
// A line that mesh_lines.stet has accepted gives a layout. Any line with the same bytes in the same
// places, apart from which digits it has, is then valid too, unless its depth is too large. A few
// vector instructions check it and convert all of its fields. Lines that get no layout are left to
// mesh_lines.stet.
import masks
import ./bands { CellDepth }
import ./dissolver { Cell }
import ./geometry { Point }
import ./mesh_lines { Line, blanks, parse_first_line }

const width = 64  // The most bytes that a layout covers.
const field_width = 16

// A number with this many digits is a valid coordinate, and is exact as a float.
const max_digits = 14

// The digits of each field as a whole number, without its sign or point.
pub type Fields = [Field; 4]
pub type Field = Int where 0 <= it < 1 << 59

pub type Sign = Int where -1 <= it <= 1
type Divisor = F64 where it >= 1.0 or it <= -1.0

data Layout {
  is_cell: Bool,
  size: Int where 1 <= it <= width,  // With its newline.
  // A line fits if each of its bytes, after an xor with the pattern, is no more than the slack.
  pattern: [u8; width],
  slack: [u8; width],
  picks: [u8; width],  // Where each field's digits are, padded with the place of a zero.
  signs: [Sign; 4],
  depth_divisor: Divisor,
}

// Whether a line may have this byte at this place.
spec fn Layout.allows(self, at: Int, byte: u8) -> Bool {
  0 <= at < width and byte ^ @pattern[at] <= @slack[at]
}

// Whether the line that begins here fits the layout.
spec fn Layout.fits(self, text: [u8], start: Int) -> Bool {
  0 <= start <= text.size - width and every at in 0..width { @allows(at, text[start + at]) }
}

// The digits of that line's fields, in the order of `picks`.
spec fn Layout.digits(self, text: [u8], start: Int) -> [u8] {
  require 0 <= start <= text.size - width

  @picks.map(pick => text[start + Int(pick) % width] ^ @pattern[Int(pick) % width])
}

// The number that the first digits of a field spell.
spec fn spelled(digits: [u8], field: Int, count: Int) -> Int {
  require digits.size == width, 0 <= field < 4, 0 <= count <= field_width

  if count == 0 {
    0
  } else {
    10 * spelled(digits, field, count - 1) + digits[field * field_width + count - 1]
  }
}

spec fn are_spelled(fields: Fields, digits: [u8]) -> Bool {
  opaque

  digits.size == width
    and every field in 0..4 { fields[field] == spelled(digits, field, field_width) }
}

// The layout of the last line whose shape had this slot, if it got one.
data Slot { shape: u64 = 0, layout: Layout? = none }

const slot_bits = 7
pub const max_run = 256

pub type LineReader {
  slots: List<Slot> = List.filled(1 << slot_bits, Slot {}),
  rows: List<Fields> = List.filled(max_run, [0; 4]),
  pub readonly passed_bytes: Size = 0,  // The size of all the lines that it has passed on.
}

pub fn LineReader.new() -> LineReader { LineReader {} }

// Passes on what `parse_lines` would return, as runs of lines where it can, and otherwise singly.
pub inline fn LineReader.scan<E>(edit self, text: [u8], handle: fn(Piece) fails E) {
  var rest = text
  while not rest.is_empty() {
    if @slot_for(rest) is some(slot) and @slots[slot].layout is some(layout) {
      count = read_run(rest, layout, edit @rows)
      if count > 0 {
        run = Run { rows: @rows[..count], signs: layout.signs, depth_divisor: layout.depth_divisor }
        handle(if layout.is_cell { :cells(run) } else { :corners(run) })
        @passed_bytes += run.rows.size * layout.size
        rest = rest[count * layout.size..]
        continue
      }
    }

    (line, size) = parse_first_line(rest)
    handle(:line(line))
    @passed_bytes += size
    rest = rest[size..]
  }
}

pub type Piece = corners(Run) | cells(Run) | line(Line)

// Lines that have the same layout.
pub type Run { pub readonly rows: [Fields], pub readonly signs: [Sign; 4], depth_divisor: Divisor }

// Both sides of the division are exact, so it rounds as parsing the depth would.
pub inline fn Run.depth(self, digits: Field) -> F64 {
  claim result.is_finite()

  F64(digits) / @depth_divisor
}

// Returns none if the depth is too large.
pub inline fn Run.cell(self, at: Int) -> Cell? {
  row = @rows[at]
  Cell { corners: [row[0], row[1], row[2]], depth: try CellDepth.of(@depth(row[3])) }
}

pub inline fn Run.point(self, row: Fields) -> Point {
  Point { x: row[1] * @signs[1], y: row[2] * @signs[2] }
}

// Returns the slot for the first line's shape, after learning its layout if the shape is new.
fn LineReader.slot_for(edit self, text: [u8]) -> Int? {
  shape = try shape_of(try text.slice(0, width))
  slot = Int((shape *% 0x9e37_79b9_7f4a_7c15) >> (64 - slot_bits))
  if @slots[slot].shape != shape { @slots[slot] = Slot { shape, layout: layout_of(text) } }
  slot
}

// Sums up where the first line has digits and minus signs, and how long it is. Two layouts with the
// same shape only cost time.
simd fn shape_of(text: [u8]) -> u64? {
  require text.size == width

  newlines = masks.bitmask_x64(k => text[k] == '\n')
  if newlines == 0 { return none }
  in_line = newlines ^ (newlines - 1)
  others = masks.bitmask_x64(k => text[k] ^ '0' > 9) & in_line
  minuses = masks.bitmask_x64(k => text[k] == '-') & in_line
  others ^ minuses.reverse_bits()
}

// Returns none unless the first line is a corner or a cell in short, plain numbers.
fn layout_of(text: [u8]) -> Layout? {
  // A line that fits differs from this one only in which digits it has.
  claim if result is some(layout) {
    layout.size == parse_first_line(text).1 and every at, own in text[..layout.size] {
      every byte: u8 {
        layout.allows(at, byte) == if own.is_digit() { byte.is_digit() } else { byte == own }
      }
    }
  }

  (line, size) = parse_first_line(text)
  if line is not :corner(_, _) | :cell(_) or text[..size].has('#') { return none }

  // The first byte is never a digit, so it's 0 after the xor, and pads the fields.
  var layout = Layout {
    is_cell: line is :cell(_),
    size,
    pattern: [0; width],
    slack: [255; width],
    picks: [0; width],
    signs: [1; 4],
    depth_divisor: 1.0,
  }

  for at, byte in text[..size] {
    (layout.pattern[at], layout.slack[at]) = if byte.is_digit() { ('0', 9) } else { (byte, 0) }
  }

  prove every byte: u8 { (byte ^ '0' <= 9) == byte.is_digit() } by bits
  prove every a: u8 {
    every b: u8 { (a ^ b <= 0) == (a == b) }
  } by bits

  var end = text.skip(text.skip(0, blanks), letters)
  for field in 0..if layout.is_cell { 4 } else { 3 } {
    start = text.skip(end, blanks)
    end = text.skip(start, number_bytes)
    if text[end].is_letter() { return none }  // It has an exponent.
    try layout.learn_field(field, text[start..end], start)
  }

  layout
}

const letters = ascii_set_where(byte => byte is 'a'..='z')
const number_bytes = ascii_set("+-.0123456789")

// Returns none if the field has too many digits.
fn Layout.learn_field(edit self, field: Int, word: [u8], start: Size) -> ()? {
  claim @size == old @size and @pattern == old @pattern and @slack == old @slack

  var digit_count = 0
  if word[0] == '-' { @signs[field] = -1 }
  for at, byte in reverse word {
    if byte == '.' { @depth_divisor = F64(Int(10).pow(digit_count)) }
    if not byte.is_digit() { continue }
    digit_count += 1
    if digit_count > max_digits { return none }
    @picks[(field + 1) * field_width - digit_count] = u8(start + at)
  }

  if field == 3 { @depth_divisor *= F64(@signs[field]) }
  ()
}

spec fn have_been_read(rows: [Fields], count: Int, text: [u8], layout: Layout) -> Bool {
  count <= rows.size
    and every line in 0..count { is_read(rows[line], text, line * layout.size, layout) }
}

spec fn is_read(fields: Fields, text: [u8], start: Int, layout: Layout) -> Bool {
  opaque

  layout.fits(text, start) and are_spelled(fields, layout.digits(text, start))
}

// Converts the lines at the start of the text that fit the layout, and returns how many there were.
simd fn read_run(text: [u8], layout: Layout, edit rows: [Fields]) -> Size {
  claim result <= rows.size and have_been_read(rows, result, text, layout)
  claim result == rows.size or not layout.fits(text, result * layout.size)

  (pattern, slack, picks, size) = (layout.pattern, layout.slack, layout.picks, layout.size)
  var at: Size = 0
  for count in 0..rows.size {
    invariant at == count * size and have_been_read(rows, count, text, layout)

    if at + width > text.size { return count }
    var line = [u8(0); width], digits = [u8(0); width]
    for k in 0..width { line[k] = text[at + k] ^ pattern[k] }
    if masks.bitmask_x64(k => line[k] > slack[k]) != 0 { return count }
    for k in 0..width { digits[k] = line[Int(picks[k]) % width] }

    prove digits[..] == layout.digits(text, at)
    rows[count] = join_digits(digits)

    at += size
  }

  rows.size
}

// These ranges would hold even if every byte were 255, so the sums need no guards.
type TwoDigits = i16 where 0 <= it <= 255 * 11
type FourDigits = u32 where it <= 255 * 1111
type EightDigits = u64 where it <= 255 * 11_111_111

inline fn join_digits(digits: [u8; width]) -> Fields {
  claim are_spelled(result, digits)

  var twos: [TwoDigits; 32] = [0; 32], fours: [FourDigits; 16] = [0; 16]
  var eights: [EightDigits; 8] = [0; 8], fields: Fields = [0; 4]
  for k in 0..32 { twos[k] = i16(digits[2 * k]) * 10 + i16(digits[2 * k + 1]) }
  for k in 0..16 {
    fours[k] = u32(i32(twos[2 * k]) * 100 + i32(twos[2 * k + 1]))
  }

  for k in 0..8 {
    eights[k] = u64(fours[2 * k]) * 10_000 + u64(fours[2 * k + 1])
  }

  for k in 0..4 {
    fields[k] = Int(u32(eights[2 * k])) * 100_000_000 + Int(eights[2 * k + 1])
  }

  prove every field in 0..4 { fields[field] == spelled(digits, field, field_width) }

  fields
}

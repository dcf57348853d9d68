// A list of points that takes 5 bytes for each, where neighbors in the list are near each other on
// the ground, and 21 bytes where they aren't.
import hint
import ./geometry { Point, max_coordinate }

pub const block_size = 16

// Each block of points has an anchor, and each point is a short offset from that.
data Anchor { x: AnchorCoordinate, y: AnchorCoordinate }
data Offset { x: u16, y: u16 }

const max_offset = 65_535
type AnchorCoordinate = Int where -max_coordinate <= it <= max_coordinate - max_offset

// An anchor with this x marks a block that's spread too far, or isn't full yet. Its y is then where
// the block's points begin in `unpacked`.
const unpacked_mark = -max_coordinate

pub type PointList {
  anchors: List<Anchor> = [],
  offsets: List<Offset> = [],
  unpacked: List<Point> = [],
}

pub fn PointList.new() -> PointList { PointList {} }
pub fn PointList.size(self) -> Size { @offsets.size }

pub inline fn PointList.at(self, index: u32) -> Point {
  offset = @offsets[index]
  anchor = @anchors[index / block_size]
  if anchor.x == unpacked_mark {
    hint.cold_path()
    return @unpacked[anchor.y + index % block_size]
  }

  Point { x: anchor.x + offset.x, y: anchor.y + offset.y }
}

pub inline fn PointList.prefetch(self, index: u32) {
  @offsets.prefetch(index)
  @anchors.prefetch(index / block_size)
}

// It's quick if this list ends where a block does.
pub fn PointList.append(edit self, more: PointList) {
  if @size() % block_size != 0 {
    for index in 0..more.size() { @push(more.at(u32(index))) }
    return
  }

  first_block = @anchors.size
  @anchors.extend(more.anchors)
  for edit anchor in @anchors[first_block..] {
    if anchor.x == unpacked_mark { anchor.y += @unpacked.size }
  }

  @offsets.extend(more.offsets)
  @unpacked.extend(more.unpacked)
}

pub fn PointList.push(edit self, point: Point) {
  if @size() % block_size == 0 {
    @anchors.push(Anchor { x: unpacked_mark, y: @unpacked.size })
  }

  @offsets.push(Offset { x: 0, y: 0 })
  @unpacked.push(point)
  if @size() % block_size != 0 { return }

  start = @unpacked.size - block_size
  if pack(@unpacked[start..], edit @offsets.last_items(block_size)) is some(anchor) {
    @anchors[@anchors.size - 1] = anchor
    @unpacked.truncate(start)
  }
}

// Returns none if the block can't be packed.
simd fn pack(block: [Point], edit offsets: [Offset]) -> Anchor? {
  require block.size == block_size, offsets.size == block_size

  var low_x: Int = block[0].x, low_y: Int = block[0].y, high_x = low_x, high_y = low_y
  for k in 0..block_size {
    (low_x, high_x) = (min(low_x, block[k].x), max(high_x, block[k].x))
    (low_y, high_y) = (min(low_y, block[k].y), max(high_y, block[k].y))
  }

  if max(high_x - low_x, high_y - low_y) > max_offset or low_x == unpacked_mark { return none }
  anchor = Anchor { x: try AnchorCoordinate.of(low_x), y: try AnchorCoordinate.of(low_y) }
  for k in 0..block_size {
    offsets[k] = Offset { x: u16(block[k].x - low_x), y: u16(block[k].y - low_y) }
  }

  anchor
}

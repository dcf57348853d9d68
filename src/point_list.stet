// A list of points that takes 5 bytes for each, where neighbors in the list are near each other on
// the ground, and 21 bytes where they aren't.
import ./geometry { Point, max_coordinate }
import ./lanes { mask_of }

pub const block_size = 16
const max_offset = 65_535

// Each point of a block is a short offset from its anchor, in x and in y.
data Block { anchor: [Anchor; 2], offsets: [u16; 2 * block_size] }
type Anchor = Int where -max_coordinate <= it <= unpacked_mark

// An anchor with this x marks a block that's spread too far, or isn't full yet. Its y is then where
// the block's points begin in `unpacked`.
const unpacked_mark = max_coordinate + 1

pub type Place = [PlaceCoordinate; 2]
type PlaceCoordinate = Int where -max_coordinate <= it <= unpacked_mark + max_offset

pub type PointList {
  pub readonly size: Size = 0,
  blocks: List<Block> = [],
  unpacked: List<Point> = [],
}
  claim @blocks.size == (@size + block_size - 1) / block_size
  // A last block that isn't full has its points at the end of `unpacked`, after all the others'.
  claim if @size % block_size != 0 {
    @blocks[@size / block_size].anchor == [unpacked_mark, @unpacked.size - @size % block_size]
  }
  claim @size % block_size <= @unpacked.size
  claim every b, block in @blocks {
    if block.anchor[0] == unpacked_mark {
      (every k in 0..2 * block_size { block.offsets[k] == 0 })
        and (b == @size / block_size
          or 0 <= block.anchor[1] <= @unpacked.size - @size % block_size - block_size)
    } else {
      every k in 0..2 * block_size { block.anchor[k % 2] + block.offsets[k] <= max_coordinate }
    }
  }

// What the list holds at this index. Beyond its end, that means nothing.
pub spec fn PointList.point(self, index: Int) -> Point {
  opaque

  stored(@blocks, @unpacked, index)
}

const origin = Point { x: 0, y: 0 }

spec fn stored(blocks: [Block], unpacked: [Point], index: Int) -> Point {
  if not (0 <= index < block_size * blocks.size) { return origin }
  (block, k) = (blocks[index / block_size], index % block_size)
  (x, y) = (block.anchor[0] + block.offsets[2 * k], block.anchor[1] + block.offsets[2 * k + 1])
  if x > max_coordinate { return unpacked.get(y + k) else origin }
  if y > max_coordinate { origin } else { Point { x, y } }
}

// Whether this list is the earlier one with more points at its end.
pub spec fn PointList.begins_with(self, earlier: PointList) -> Bool {
  earlier.size <= @size and every i in 0..earlier.size { @point(i) == earlier.point(i) }
}

pub fn PointList.new() -> PointList {
  claim result.size == 0

  PointList {}
}

pub inline fn PointList.at(self, index: u32) -> Point {
  claim result == @point(index)

  place = @packed_place(index)
  if place[0] > max_coordinate { return @unpacked[place[1] + index % block_size] }

  Point { x: place[0], y: place[1] }
}

// Returns the point's x and y with no branch, or else an x above `max_coordinate`, if it takes `at`
// to find them.
pub inline fn PointList.packed_place(self, index: u32) -> Place {
  claim if result[0] <= max_coordinate {
    result[0] == @point(index).x and result[1] == @point(index).y
  }

  block = @blocks[index / block_size]
  var place: Place = [0; 2]
  for k in 0..2 {
    place[k] = block.anchor[k] + block.offsets[2 * (index % block_size) + k]
  }

  place
}

pub inline fn PointList.prefetch(self, index: u32) { @blocks.prefetch(index / block_size) }

// It fetches the later points from memory while it unpacks the earlier ones.
pub fn PointList.at_each(self, indexes: [u32]) -> List<Point> {
  claim result.size == indexes.size
  claim every at, index in indexes { result[at] == @point(index) }

  List.filled_by(indexes.size, at => {
    if indexes.get(at + 64) is some(later) { @prefetch(later) }
    @at(indexes[at])
  })
}

// It's quick if this list ends where a block does.
pub fn PointList.append(edit self, more: PointList) {
  claim @size == old @size + more.size and @begins_with(old self)
  claim every i in 0..more.size { @point(old @size + i) == more.point(i) }

  if @size % block_size != 0 {
    for index in 0..more.size { @push(more.at(u32(index))) }
    return
  }

  first_block = @blocks.size
  @blocks.extend(more.blocks)
  for edit block in @blocks[first_block..] {
    if block.anchor[0] == unpacked_mark { block.anchor[1] += @unpacked.size }
  }

  @unpacked.extend(more.unpacked)
  @size += more.size
}

pub simd fn PointList.extend(edit self, points: [Point]) {
  claim @size == old @size + points.size and @begins_with(old self)
  claim every i, point in points { @point(old @size + i) == point }

  var at = 0
  while at < points.size {
    if @size % block_size == 0
        and points.slice(at, at + block_size) is some(next)
        and pack(next) is some(block) {
      @blocks.push(block)
      @size += block_size
      at += block_size
    } else {
      @push(points[at])
      at += 1
    }
  }
}

pub fn PointList.push(edit self, point: Point) {
  claim @size == old @size + 1 and @begins_with(old self)
  claim @point(old @size) == point

  if @size % block_size == 0 {
    @blocks.push(Block { anchor: [unpacked_mark, @unpacked.size], offsets: [0; 2 * block_size] })
  }

  @unpacked.push(point)
  @size += 1
  if @size % block_size == 0 and pack(@unpacked.last_items(block_size)) is some(block) {
    @blocks[@blocks.size - 1] = block
    @unpacked.truncate(@unpacked.size - block_size)
  }
}

// Returns none if the points are spread too far.
inline fn pack(points: [Point]) -> Block? {
  require points.size == block_size
  claim if result is some(block) {
    every k in 0..block_size {
      block.anchor[0] + block.offsets[2 * k] == points[k].x
        and block.anchor[1] + block.offsets[2 * k + 1] == points[k].y
    }
  }

  // Even lanes hold x, and odd lanes y.
  var all = [0; 2 * block_size], lows = [0; 8], highs = [0; 8]
  for k in 0..2 * block_size {
    all[k] = if k % 2 == 0 { points[k / 2].x } else { points[k / 2].y }
  }

  for k in 0..8 {
    lows[k] = min(min(all[k], all[k + 8]), min(all[k + 16], all[k + 24]))
  }

  var halves = [0; 8], low = [0; 8]
  for k in 0..8 { halves[k] = min(lows[k], lows[k ^ 4]) }
  for k in 0..8 { low[k] = min(halves[k], halves[k ^ 2]) }
  for k in 0..2 * block_size { all[k] -= low[k % 8] }
  for k in 0..8 {
    highs[k] = max(max(all[k], all[k + 8]), max(all[k + 16], all[k + 24]))
  }

  if mask_of<8>(k => highs[k] > max_offset) != 0 { return none }

  var offsets = [u16(0); 2 * block_size]
  for k in 0..2 * block_size { offsets[k] = u16(all[k]) }
  Block { anchor: [low[0], low[1]], offsets }
}

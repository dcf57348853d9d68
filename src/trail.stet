// The points that a walk has passed and that aren't in a ring yet. Rings are cut from its end.

pub type Trail {
  pub readonly points: List<u32> = [],
  marks: List<u64>,  // A bit for each point, which says whether it's here.
}
  // No point is here twice, so no ring touches itself.
  claim every j in 0..@points.size {
    every i in 0..j { @points[i] != @points[j] }
  }
  claim every point: u32 { is_marked(@marks, point) == @points.has(point) }

spec fn is_marked(marks: [u64], point: u32) -> Bool {
  marks.get(point / 64) is some(word) and has_bit(word, point % 64)
}

pub fn Trail.new(point_count: Size) -> Trail {
  Trail { marks: List.filled(point_count.ceil_div(64), 0) }
}

pub inline fn Trail.find(self, point: u32) -> Size? {
  claim if result is some(place) { @points.get(place) == point } else { not @points.has(point) }

  if @marks[point / 64] & bit_of(point) == 0 { return none }
  @points.find_last(point) else panic("a marked point is on the trail")
}

pub inline fn Trail.push(edit self, point: u32) {
  proved require not @points.has(point)
  claim @points == old @points + [point]

  set_mark(edit @marks, point, true)
  @points.push(point)
}

pub inline fn Trail.truncate(edit self, size: Size) {
  require size <= @points.size
  claim @points == (old @points)[..size]

  for at in size..@points.size {
    invariant every point: u32 {
      is_marked(@marks, point) == (@points.has(point) and not @points[size..at].has(point))
    }

    set_mark(edit @marks, @points[at], false)
  }

  @points.truncate(size)
}

inline fn set_mark(edit marks: [u64], point: u32, is_set: Bool) {
  claim every other: u32 {
    is_marked(marks, other) == if other == point { is_set } else { is_marked(old marks, other) }
  }

  edit word = marks[point / 64]
  word = if is_set { word | bit_of(point) } else { word & ~bit_of(point) }
}

fn bit_of(point: u32) -> u64 { u64(1) << Int(point % 64) }

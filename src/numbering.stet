// Gives each corner number the next dense index, so that an edge packs into one word.

pub type CornerNumber = Int where it >= 0
pub type CornerError = repeated(CornerNumber) | unknown(CornerNumber) | too_many

const absent = u32.max_value()

pub type Numbering {
  pub readonly size: Size = 0,
  // Most meshes count up, and this many corners did so from the first, so they need no lookup.
  pub readonly first_number: CornerNumber = 0,
  pub readonly counted: Size = 0,
  // The numbers that follow those are looked up in a list. Any that would leave that list mostly
  // empty go in a map.
  nearby: List<u32> = [],
  scattered: Map<Int, u32> = Map(),
}
  claim @counted <= @size <= absent
  claim if @counted == @size { @nearby.is_empty() and @scattered.is_empty() }
  claim every index in @nearby { index == absent or index < @size }
  claim every _, index in @scattered { index < @size }

pub fn Numbering.new() -> Numbering {
  claim result.size == 0 and every number: CornerNumber { result.index_of(number) is none }

  Numbering {}
}

// Whether this is an earlier numbering with these new numbers after its own.
pub spec fn Numbering.has_gained(self, earlier: Numbering, first: Int, count: Int) -> Bool {
  @size == earlier.size + count and every number: CornerNumber {
    if first <= number < first + count {
      earlier.index_of(number) is none
        and @index_of(number) is some(index)
        and index == earlier.size + number - first
    } else {
      @index_of(number) == earlier.index_of(number)
    }
  }
}

pub fn Numbering.add(edit self, number: CornerNumber) {
  claim fails == ((old self).index_of(number) is not none or old @size == absent)
  claim if succeeds { @has_gained(old self, number, 1) } else { identical(self, old self) }

  if @index_of(number) is not none { fail CornerError.repeated(number) }
  if @size >= absent { fail CornerError.too_many }
  if @size == 0 { @first_number = number }

  offset = number - @first_number
  if offset == @counted and @size == @counted {
    @counted += 1
  } else if @counted <= offset < @counted + max_nearby(@size + 1) {
    @nearby.grow_to(offset - @counted + 1, absent)
    @nearby[offset - @counted] = u32(@size)
  } else {
    @scattered[number] = u32(@size)
  }

  @size += 1
}

// Adds numbers that count up by one.
pub fn Numbering.add_run(edit self, first: CornerNumber, count: Size) {
  claim if succeeds { @has_gained(old self, first, count) }

  if 0 < @size
      and @size == @counted
      and first - @first_number == @size
      and @size + count <= absent {
    @counted += count
    @size += count
    return
  }

  for step in 0..count { @add(first + step) }
}

// Keeps the list to about the memory that a map of these corners would take.
fn max_nearby(corner_count: Size) -> Int { 1024 + 8 * corner_count }

pub inline fn Numbering.index_of(self, number: CornerNumber) -> u32? {
  claim if result is some(index) { index < @size }
  claim never panics

  offset = number - @first_number
  if 0 <= offset < @counted { u32(offset) } else { @look_up(number) }
}

fn Numbering.look_up(self, number: CornerNumber) -> u32? {
  offset = number - @first_number
  if offset >= @counted and @nearby.get(offset - @counted) is some(index) and index != absent {
    return index
  }

  @scattered.get(number)
}

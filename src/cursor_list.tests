import random

type BlockSize = Int where 1 <= it <= 5

fn CursorList.after_cursor<T: Plain>(self) -> T? { @blocks[@block].get(@at) }

test "a CursorList agrees with a plain list" (seed: u64, max_block_size: BlockSize) {
  var rng = random.new(seed), list = CursorList<Int>(max_block_size)
  var model = List<Int>(), cursor = 0
  for step in 0..200 {
    // The list tends to grow in the first half, and to drain in the second.
    insert_percent = if step < 100 { 75 } else { 15 }
    if rng.below(3) == 0 {
      cursor = rng.below(model.size + 1)
      list.seek(item => model[..cursor].has(item))
    } else if rng.below(100) < insert_percent {
      list.insert_before_cursor(step)
      model.insert(cursor, step)
      cursor += 1
    } else if cursor < model.size {
      list.remove_after_cursor()
      _ = model.remove(cursor)
    }

    expect list.before_cursor() == model.get(cursor - 1)
    expect list.after_cursor() == model.get(cursor)
    expect list.blocks.flat_map(items => items) == model
  }
}

// An ordered list that's searched by a test and edited at a cursor. The items are kept in short
// blocks, so that an edit moves few of them even when there are millions.

pub type CursorList<T> {
  max_block_size: Size,
  blocks: List<List<T>>,  // There's always one, and it's only empty if the whole list is.
  // The cursor is before this item of this block. It's only at a block's end in the last block.
  block: Size = 0,
  at: Size = 0,
}

pub fn CursorList.new<T: Plain>(max_block_size: Size = 128) -> CursorList<T> {
  require max_block_size >= 1

  CursorList { max_block_size, blocks: [List<T>()] }
}

// Moves the cursor past the items that pass the test, which have to come before those that don't.
pub fn CursorList.seek<T: Plain>(edit self, is_before: fn(T) -> Bool) {
  @block = @blocks[..@blocks.size - 1].partition_point(items => is_before(items[items.size - 1]))
  @at = @blocks[@block].partition_point(is_before)
}

pub fn CursorList.before_cursor<T: Plain>(self) -> T? {
  if @at > 0 { return @blocks[@block][@at - 1] }
  if @block > 0 { @blocks[@block - 1].last() } else { none }
}

pub fn CursorList.insert_before_cursor<T: Plain>(edit self, item: T) {
  edit items = @blocks[@block]
  items.insert(@at, item)
  @at += 1
  if items.size > @max_block_size {
    second_half = items.split_off(items.size / 2)
    @blocks.insert(@block + 1, second_half)
    @settle_cursor()
  }
}

pub fn CursorList.remove_after_cursor<T: Plain>(edit self) {
  _ = @blocks[@block].remove(@at)
  if @blocks[@block].is_empty() and @blocks.size > 1 {
    _ = @blocks.remove(@block)
    if @block == @blocks.size {
      @block -= 1
      @at = @blocks[@block].size
    }
  }

  @settle_cursor()
}

// Carries a cursor that has passed its block's last item into the next block.
fn CursorList.settle_cursor<T: Plain>(edit self) {
  if @at >= @blocks[@block].size and @block + 1 < @blocks.size {
    @at -= @blocks[@block].size
    @block += 1
  }
}

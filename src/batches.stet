// Cuts input that has to be read in order into batches of whole lines.
import io
import ./mesh_lines { byte_order_mark }

pub const batch_bytes = 1024 * 1024

// Passes the input on in whole lines, about `size` bytes at a time.
pub fn each_batch<E>(take input: io.Reader, size: Size, handle: fn([u8]) fails E) {
  _ = input.fill(byte_order_mark.size)
  if input.buffered().starts_with(byte_order_mark) { input.skip(byte_order_mark.size) }

  var wanted: Int = size
  while input.fill(wanted) >= wanted {
    if input.buffered().find_last('\n') is some(newline) {
      handle(input.buffered()[..newline + 1])
      input.skip(newline + 1)
      wanted = size
    } else {
      wanted *= 2
    }
  }

  handle(input.buffered())
}

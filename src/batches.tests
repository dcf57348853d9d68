import system

test "batches hold all of the input, in whole lines"
    with Fs, Disk, FileInfo, FileControl = system.FakeDisk.new() {
  text = "one\n\n\n{"long ".repeat(20_000)}\ntwo\r\n\nlast" + each("", "\n")
  io.save("mesh", each("", byte_order_mark) + text)
  var found = List<u8>()
  each_batch(io.open("mesh").into_reader(), each(1, 4, 1000), batch => {
    expect found.is_empty() or found.ends_with("\n")
    found.extend(batch)
  })

  expect found == text.bytes
}

import sim

test "a block keeps what's written to it" with Heaps = new(2) {
  var first = allocate(0, 5), second = allocate(0, 5)
  first.write(0, "hello")
  second.write(0, "world")
  first.write(1, "ipp")

  var middle = [u8(0); 3]
  second.read(1, edit middle)
  expect first.contents() == "hippo".bytes and middle == "orl".bytes
  first.free()
  expect second.contents() == "world".bytes
  second.free()
}

test "a block can be empty" with Heaps = new(1) {
  block = allocate(0, 0)
  expect block.contents().is_empty()
  block.free()
}

test "a thread without a heap is refused" with Heaps = new(2) {
  thread = each(2, 3, 4, 1 << 40)
  expect allocate(thread, 8) fails NoSuchThread { thread }
}

test "a block can't be written past its end" with Heaps = new(1) {
  sim.allow_panics(1)
  expect tasks.isolated(() => {
    var block = allocate(0, 5)
    block.write(1, "hello")
  }) fails tasks.StopReport { .. }
}

test "a block can't be freed into another allocator" with Heaps = new(1) {
  _ = allocate(0, 8)
  sim.allow_panics(1)
  expect tasks.isolated(() => {
    block = with Heaps = new(1) { allocate(0, 8) }
    block.free()
  }) fails tasks.StopReport { .. }
}

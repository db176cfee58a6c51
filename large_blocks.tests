test "slots that are still in use are passed over when the slots wrap around" {
  var large = LargeBlocks.new()
  expect large.insert([1]) == 0 and large.insert([2]) == 1 and large.insert([3]) == 2
  large.free(1)

  large.next_slot = Slot.max_value()
  expect large.insert([4]) == Slot.max_value() and large.insert([5]) == 1 and large.insert([6]) == 3
  expect large.blocks.values().sorted() == [[1], [3], [4], [5], [6]] and large.total_size == 5
}

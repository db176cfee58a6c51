test "a list that's emptied is shrunk each time that it's down to a quarter" {
  var mark = HighWater.new(), shrunk_at = List<Int>()
  for left in reverse 0..=1024 {
    if mark.should_shrink(left) { shrunk_at.push(left) }
  }

  expect shrunk_at == [256, 64, 16, 4]
}

test "a list that comes and goes around one size is shrunk only once" {
  var mark = HighWater.new()
  expect not mark.should_shrink(1024) and mark.should_shrink(256)
  for left in [256, 255, 500, 256, 126, 500] { expect not mark.should_shrink(left) }
}

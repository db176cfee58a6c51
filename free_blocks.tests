import sim
import tasks

type Count = u32 where 1 <= it <= 200
type Step = remove(u8) | add(u8, u8)

test "each free block is handed out once" (count: Count, steps: List<Step>) {
  var blocks = FreeBlocks.new(count), live = List<u32>()
  for step in steps + [Step.remove(255)] {
    match step {
      :remove(wanted) => for _ in 0..min(Int(wanted), count - live.size) {
        number = blocks.remove_one()
        expect number < count and not live.has(number)
        live.push(number)
      }
      :add(wanted, pick) => for _ in 0..min(Int(wanted), live.size) {
        blocks.add(live.swap_remove(Int(pick) % live.size))
      }
    }
  }

  expect live.size == count
}

test "blocks come back in the order of their addresses, however they were freed" {
  var blocks = FreeBlocks.new(20)
  for _ in 0..20 { _ = blocks.remove_one() }
  for number in [7, 19, 0, 3] { blocks.add(u32(number)) }
  expect List.filled_by(4, _ => blocks.remove_one()) == [0, 3, 7, 19]
}

test "a block that isn't live can't be freed" {
  sim.allow_panics(1)

  // These are free in the current word, in a linked word and in a word that's not been reached, and
  // the last is past the end.
  number = each(u32(40), 3, 64, 70)
  expect tasks.isolated(() => {
    var blocks = FreeBlocks.new(70)
    for _ in 0..33 { _ = blocks.remove_one() }
    blocks.add(3)
    blocks.add(number)
  }) fails tasks.StopReport { .. }
}

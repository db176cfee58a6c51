// What becomes of a job's AutoBlocks when it's stopped. test/stopped_jobs.stet has the stops that
// come from a CPU limit.
import cores
import heaps { AutoBlock, Heaps, Options }
import sim
import tasks
import /test/helpers { Marked, Pile, allocate_auto_marked }

locked port Blocks = Pile<Marked<AutoBlock>> { put, pick_newest }

test "an AutoBlock keeps what's written to it" with Heaps = heaps.new(1) {
  var block = heaps.allocate_auto(0, 5), middle = [u8(0); 3]
  block.write(0, "hello")
  block.write(1, "ipp")
  block.read(1, edit middle)
  expect block.contents() == "hippo".bytes and middle == "ipp".bytes
}

test "jobs that panic don't use up the cap" with Heaps = heaps.new(1, Options { cap: 4 << 20 }) {
  sim.allow_panics(20)
  for _ in 0..20 {
    expect tasks.isolated(() => {
      _blocks = [1 << 20, 100, 100, 100].map(size => heaps.allocate_auto(0, size))
      panic("the job went wrong")
    }) fails tasks.StopReport { reason: :panic, .. }

    expect heaps.report().used() == 0
  }

  expect heaps.allocate_auto(0, 4 << 20).size == 4 << 20 and heaps.report().cap?.refusals == 0
}

test "blocks that a stopped job had passed on, or was only lent, stay live" {
  sim.allow_panics(1)
  with Heaps = heaps.new(1), Blocks = Pile<Marked<AutoBlock>>() {
    lent = allocate_auto_marked(0, 16, 9)
    expect tasks.isolated(() => {
      if not lent.is_intact() { return }
      var blocks = List.filled_by(3, n => allocate_auto_marked(0, 100, u8(1 + n)))
      blocks.remove(0).free()
      Blocks.put(blocks.remove(0))
      panic("the job went wrong")
    }) fails tasks.StopReport { reason: :panic, .. }

    expect heaps.report().used() == 128
    passed = Blocks.pick_newest() else panic("it's on the pile")
    expect lent.is_intact() and passed.mark == 2 and passed.is_intact()
    lent.free()
    passed.free()
    expect heaps.report().used() == 0
  }
}

test "an AutoBlock that's dropped is freed, and a Block isn't" with Heaps = heaps.new(1) {
  size = each(16, 100_000)
  _ = (heaps.allocate_auto(0, size), heaps.allocate(0, size))
  expect heaps.report().used() == size
}

test "an AutoBlock that's dropped reaches its slab's new owner" with Heaps = heaps.new(2) {
  var marked = allocate_auto_marked(0, 16, 1)
  heaps.retire(0, 1)
  if each(false, true) { marked.block.write(0, [2]) }
  _ = take marked
  expect heaps.report().threads[1] == heaps.Usage { held: 65_536, used: 0 }
}

test "a refusal that passes up frees the job's other blocks" {
  with Heaps = heaps.new(1, Options { slab_size: 128, cap: 256 }) {
    expect List.filled_by(17, _ => heaps.allocate_auto(0, 16)) fails heaps.OverCap { .. }
    expect heaps.report().used() == 0
  }
}

test "an AutoBlock is refused just as a Block is" with Heaps = heaps.new(2, Options { cap: 4096 }) {
  expect heaps.allocate_auto(2, 16) fails heaps.NoSuchThread { thread: 2 }
  expect heaps.allocate_auto(0, 16) fails heaps.OverCap { size: 16, cap: 4096 }
  report = heaps.report()
  expect report.held() == 0 and report.cap?.refusals == 1 and report.calls == heaps.Calls {}
}

test "a large AutoBlock that's dropped gives its room back" {
  with Heaps = heaps.new(1, Options { slab_size: 1024, cap: 3000 }) {
    _ = heaps.allocate_auto(0, 3000)
    expect heaps.report().held() == 0
    expect heaps.allocate_auto(0, 3000).size == 3000
    expect heaps.report().cap == heaps.CapReport { size: 3000, refusals: 0, most_held: 3000 }
  }
}

test "a job that's stopped by a write past its block's end keeps nothing" {
  sim.allow_panics(1)
  with Heaps = heaps.new(1) {
    expect tasks.isolated(() => {
      var block = heaps.allocate_auto(0, 5)
      block.write(1, "hello")
    }) fails tasks.StopReport { reason: :panic, .. }

    expect heaps.report().threads == [heaps.Usage { held: 65_536, used: 0 }]
  }
}

// A block of over 16 bytes is large.
type Request = Int where 0 <= it <= 24
type Action = allocate(Request) | free | drop | pass_on | take_over
type Actions = List<Action> where it.size <= 10

fn run_and_panic(thread: Size, actions: Actions, lent: Marked<AutoBlock>) {
  var mine = List<Marked<AutoBlock>>()
  for n, action in actions {
    match action {
      :allocate(size) => {
        mine.push(allocate_auto_marked(thread, size, u8(20 * thread + n))) catch heaps.OverCap(_) {}
      }
      :free => if take mine.pop() is some(marked) { marked.free() }
      :drop => _ = mine.pop()
      :pass_on => if take mine.pop() is some(marked) { Blocks.put(marked) }
      :take_over => if take Blocks.pick_newest() is some(marked) { mine.push(marked) }
    }
  }

  expect lent.is_intact() and mine.all(Marked.is_intact)
  panic("the job went wrong")
}

test "whatever jobs do before they're stopped, just the blocks that others have stay live" (
  first: Actions,
  second: Actions,
  third: Actions,
  has_allowance: Bool,
  has_cap: Bool,
) {
  sim.allow_panics(3)
  options = Options {
    slab_size: 128,
    allowance: if has_allowance { 256 } else { 0 },
    cap: if has_cap { some(300) } else { none },
  }

  with Heaps = heaps.new(3, options), Blocks = Pile<Marked<AutoBlock>>() {
    lent = allocate_auto_marked(0, 16, 99)
    _ = simulate(only: [], () => cores.map([0, 1, 2], thread => {
      expect tasks.isolated(
        () => run_and_panic(thread, [first, second, third][thread], lent)
      ) fails tasks.StopReport { reason: :panic, .. }
    }))

    var live: List<Marked<AutoBlock>> = [lent]
    while take Blocks.pick_newest() is some(marked) { live.push(marked) }
    expect heaps.report().used() == live.sum(marked => max(marked.block.size, 16))
    expect live.all(Marked.is_intact)
    for marked in take live { marked.free() }
    expect heaps.report().used() == 0
  }
}

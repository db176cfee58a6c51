// Runs generated work through the package as a user sees it, beside a plain model that's written
// from the README's words.
import heaps { Block, Heaps, Options }

const threads = 3

// Slabs of 512 bytes take blocks of up to 64, and anything more is a large block.
const slab_size = 512

type Thread = Int where 0 <= it < threads
type Request = Int where 0 <= it <= 70
type Count = Int where 1 <= it <= 40
type Stride = Int where 1 <= it <= 9
type Allowance = Int where 0 <= it <= 4096

type Step =
  | allocate(Thread, Request, Count)
  | free_every(Stride)
  | free_all_but_every(Stride)
  | overwrite_every(Stride)
  | retire(Thread, Thread)

type Steps = List<Step> where it.size <= 24

type Live { block: Block, expected: List<u8> }

type Model {
  options: Options,
  // By rounded size, in all threads together. Large blocks are under 0.
  used: Map<Int, Int> = Map(),
  peaks: Map<Int, Int> = Map(),
  writes: Int = 0,
}

fn Model.count(edit self, size: Int, sign: Int) {
  rounded = max(size, 1).round_up(16)
  (key, bytes) = if size > slab_size / 8 { (0, size) } else { (rounded, rounded) }
  @used.get_or_insert(key, 0) += sign * bytes
  if key != 0 { @peaks[key] = max(@peaks.get(key) else 0, @used[key]) }
}

fn Model.overwrite(edit self, edit live: Live) {
  @writes += 1
  live.expected = List.filled_by(live.block.size, at => u8.wrap(@writes * 7 + at))
  live.block.write(0, live.expected)
}

fn Model.expect_limits(self) {
  report = heaps.report()
  eighths = @options.unused_eighths
  for heap in report.threads {
    unused = heap.held - heap.used
    expect 0 <= unused and (unused <= @options.allowance or unused * 8 <= heap.held * eighths)
  }

  var bound = @used.get(0) else 0
  for _, peak in @peaks { bound += peak * 8 / (8 - eighths) + threads * slab_size }
  expect report.used() == @used.values().sum()
  expect report.used() <= report.held() <= report.bound <= bound
  expect report.used() - report.large <= report.peak_used <= @peaks.values().sum()
}

// A report also updates the allocator's peaks, so some runs only ask for one after each step.
fn run(steps: [Step], options: Options, checks_each_call: Bool) {
  var model = Model { options }, all = List<Live>()
  for step in steps + [Step.free_every(1)] {
    match step {
      :allocate(thread, size, count) => for _ in 0..count {
        var live = Live { block: heaps.allocate(thread, size), expected: [] }
        expect live.block.size == size
        model.count(size, 1)
        model.overwrite(edit live)
        all.push(live)
        if checks_each_call { model.expect_limits() }
      }
      :free_every(stride) | :free_all_but_every(stride) => {
        for n, live in take replace(edit all, []) {
          if (n % stride == 0) != (step is :free_every(_)) {
            all.push(live)
            continue
          }

          model.count(live.block.size, -1)
          live.block.free()
          if checks_each_call { model.expect_limits() }
        }
      }
      :overwrite_every(stride) => for n in 0..all.size by stride { model.overwrite(edit all[n]) }
      :retire(thread, successor) => {
        heaps.retire(thread, successor)
        expect thread == successor or heaps.report().threads[thread].held == 0
      }
    }

    model.expect_limits()
    expect all.all(live => live.block.contents() == live.expected)
  }

  // With nothing in use, only the threads' allowances are left.
  expect heaps.report().common.held == 0 and heaps.report().held() <= threads * options.allowance
}

test "blocks keep their bytes, and every limit holds" (
  steps: Steps,
  allowance: Allowance,
  unused_eighths: heaps.Eighths,
  checks_each_call: Bool,
) {
  options = Options { slab_size, allowance, unused_eighths }
  with Heaps = heaps.new(threads, options) { run(steps, options, checks_each_call) }
}

test "every limit holds when each thread in turn thins out a job of each size" {
  options = Options { slab_size, allowance: each(0, 700, 1 << 20), unused_eighths: each(1, 2, 7) }
  var steps = List<Step>()
  for size in [48, 64, 16] {
    for thread in 0..threads {
      steps.extend([:allocate(thread, size, 40), :allocate(thread, 32, 9), :free_all_but_every(7)])
    }
  }

  with Heaps = heaps.new(threads, options) { run(steps, options, true) }
}

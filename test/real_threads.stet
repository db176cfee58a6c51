// Runs the allocator on real threads and at full size, which the simulated tests can't.
import cores
import heaps { Block, Heaps, Options }
import random
import tasks

type Job { block: Block, mark: u8 }
type JobPile { jobs: List<Job> = [] }

fn JobPile.put(edit self, _pile: Int, take job: Job) { @jobs.push(job) }

fn JobPile.pick(edit self, _pile: Int, choice: Size) -> Job? {
  if @jobs.is_empty() { none } else { @jobs.swap_remove(choice % @jobs.size) }
}

locked port Piles = JobPile { put, pick }

fn start_job(thread: Size, size: Size, mark: u8) -> Job {
  var block = heaps.allocate(thread, size)
  block.write(0, List.filled(size, mark))
  Job { block, mark }
}

fn Job.finish(take self) {
  if @block.contents().any(byte => byte != @mark) { panic("a block lost its bytes") }
  (take @block).free()
}

fn check_limits(options: Options) {
  report = heaps.report()
  if report.held() > report.bound { panic("the total is over its bound") }
  for heap in report.threads {
    unused = heap.held - heap.used
    if unused > options.allowance and unused * 8 > heap.held * options.unused_eighths {
      panic("a thread is over its limits")
    }
  }
}

fn check_nothing_is_used() {
  report = heaps.report()
  if report.used() != 0 or report.common.held != 0 { panic("a free was lost") }
}

// Each thread has spells of mostly starting jobs, and of mostly finishing anyone's.
fn pass_jobs_around(threads: Size, steps: Size, options: Options) {
  with Heaps = heaps.new(threads, options), Piles = List.filled_by(threads, _ => JobPile {}) {
    cores.each(threads, thread => {
      var rng = random.new(u64(thread))
      for step in 0..steps {
        is_busy = (step * 10 / steps + thread) % 2 == 0
        pile = rng.below(threads)
        if rng.below(10) < if is_busy { 8 } else { 1 } {
          Piles.put(pile, start_job(thread, rng.below(140), u8(rng.below(256))))
        } else if take Piles.pick(pile, rng.below(1 << 30)) is some(job) {
          job.finish()
        }

        if step % 500 == 0 { check_limits(options) }
      }
    })

    for pile in 0..threads {
      while take Piles.pick(pile, 0) is some(job) { job.finish() }
    }

    check_nothing_is_used()
  }
}

// The largest slab, with its largest block, and the smallest block that it can't take.
fn use_largest_slabs() {
  options = Options { slab_size: 1 << 30 }
  with Heaps = heaps.new(1, options) {
    var jobs = List.filled_by(2, n => start_job(0, (1 << 27) + n, u8(1 + n)))
    check_limits(options)
    for job in take jobs { job.finish() }
    check_nothing_is_used()
  }
}

// A block's handle can only name the first 65,535 threads' heaps, and has to ask for the others.
fn use_last_of_many_heaps() {
  options = Options { slab_size: 128, allowance: 0 }
  with Heaps = heaps.new(66_000, options) {
    var jobs = List.filled_by(300, n => start_job(65_533 + n % 4, n % 20, u8.wrap(n)))
    check_limits(options)
    if heaps.report().large != 15 * (17 + 18 + 19) { panic("a large block wasn't counted") }
    for job in take jobs { job.finish() }
    check_nothing_is_used()
  }
}

// Gives each block of 16 bytes its own number, so that any two which shared bytes would show it.
fn number_many_blocks(count: Size, options: Options) {
  with Heaps = heaps.new(1, options) {
    var blocks = List.filled_by(count, _ => heaps.allocate(0, 16))
    for n, edit block in blocks { block.write(8, u64(n).le_bytes()) }
    for n, block in take blocks {
      if block.contents().le64(8) != u64(n) { panic("two blocks shared their bytes") }
      block.free()
    }

    check_nothing_is_used()
  }
}

// An isolated call has its own memory, so the runtime copies each slab that it moves. This takes
// some 20 ms, and would take many minutes if each allocation moved the slab that it fills.
fn fill_large_slab_in_isolated_call() {
  with Heaps = heaps.new(1, Options { slab_size: 1 << 26 }) {
    tasks.isolated(limits: tasks.Limits { cpu: :total(10s) }, () => {
      var jobs = List.filled_by(100_000, n => start_job(0, 256, u8.wrap(n)))
      for job in take jobs { job.finish() }
    })

    check_nothing_is_used()
  }
}

fn main() {
  pass_jobs_around(4, 300_000, Options {})
  pass_jobs_around(4, 300_000, Options { slab_size: 1024, allowance: 0 })
  pass_jobs_around(4, 300_000, Options { slab_size: 1024, allowance: 1 << 30, unused_eighths: 1 })

  // Past 128 heaps, some of them share a lock.
  pass_jobs_around(140, 2000, Options { slab_size: 1024, allowance: 2048 })
  use_largest_slabs()
  fill_large_slab_in_isolated_call()
  use_last_of_many_heaps()

  // Neither a slab's id nor a block's number in its slab fits in 16 bits here.
  number_many_blocks(8 * 140_000, Options { slab_size: 128 })
  number_many_blocks(1_100_000, Options { slab_size: 1 << 24 })
}

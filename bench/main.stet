// Times the allocator on 1, 2 and 4 threads. Each line gives the time that one thread takes for one
// allocation or free, so a workload that scales perfectly keeps the same time.
import cores
import heaps { Block, Heaps }
import random

type Mailbox { batches: List<List<Block>> = [] }

fn Mailbox.put(edit self, _thread: Int, take batch: List<Block>) { @batches.push(batch) }

fn Mailbox.take_all(edit self, _thread: Int) -> List<List<Block>> { replace(edit @batches, []) }

locked port Mail = Mailbox { put, take_all }

type Workload = pairs | churn | churn_in_one_heap | hand_off | swell_and_shrink

fn any_block(heap: Size, edit rng: random.Rng) -> Block {
  heaps.allocate(heap, 16 + rng.below(500))
}

// Replaces blocks at random, among 10,000 that are live.
fn churn(heap: Size, edit rng: random.Rng) {
  var live = List.filled_by(10_000, _ => any_block(heap, edit rng))
  for _ in 0..3_000_000 {
    at = rng.below(live.size)
    replace(edit live[at], any_block(heap, edit rng)).free()
  }

  for block in take live { block.free() }
}

fn free_mail(thread: Size) {
  for batch in take Mail.take_all(thread) {
    for block in take batch { block.free() }
  }
}

fn work(workload: Workload, thread: Size, threads: Size) {
  var rng = random.new(u64(thread))
  match workload {
    :pairs => for _ in 0..5_000_000 { heaps.allocate(thread, 64).free() }
    :churn => churn(thread, edit rng)
    :churn_in_one_heap => churn(0, edit rng)

    // Each block is freed by the next thread.
    :hand_off => for _ in 0..2000 {
      Mail.put((thread + 1) % threads, List.filled_by(1000, _ => any_block(thread, edit rng)))
      free_mail(thread)
    }

    // The heap grows to some 280 MB, and is freed in no order, so its slabs are surrendered.
    :swell_and_shrink => for _ in 0..2 {
      var live = List.filled_by(1_000_000, _ => any_block(thread, edit rng))
      while not live.is_empty() { live.swap_remove(rng.below(live.size)).free() }
    }
  }
}

fn measure(workload: Workload, threads: Size) {
  with Heaps = heaps.new(threads), Mail = List.filled_by(threads, _ => Mailbox {}) {
    start = Clock.monotonic()
    cores.each(threads, thread => work(workload, thread, threads))
    for thread in 0..threads { free_mail(thread) }
    elapsed = Clock.monotonic() - start

    calls = heaps.report().calls
    all_calls = F64(calls.one_lock + calls.more_locks)
    nanoseconds = (1e9 * elapsed.float_seconds() * F64(threads) / all_calls).to_fixed(1)
    percent = (100.0 * F64(calls.one_lock) / all_calls).to_fixed(2)
    Console.print(
      "{workload.name.pad_end(18)} {threads} {nanoseconds.pad_start(7)} ns {percent.pad_start(7)}% one lock"
    )
  }
}

fn main() {
  for workload in Workload.all {
    for threads in [1, 2, 4] { measure(workload, threads) }
  }
}

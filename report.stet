// What an allocator holds and uses at one moment, beside its bound. All amounts are in bytes.
import ./ledger { Account }
import ./limits { Usage }
import ./size_class

pub data Report {
  // Each thread's slabs, by the thread's number.
  threads: List<Usage>,
  common: Usage,
  // The blocks that are too large for a slab. They hold just what they use.
  large: Int,
  // The sum over slabs' block sizes of the most that was ever counted in use, in all threads
  // together.
  peak_used: Size,
  // The most that `held` may be.
  bound: Int,
  calls: Calls,
  // Each block size that has a slab, smallest first.
  block_sizes: List<BlockSizeUsage> = [],
  cap: CapReport? = none,
}

// The cap, the allocations that it has refused, and the most that was held at any moment so far.
pub data CapReport { size: Int, refusals: Int, most_held: Int }

// The slabs of one block size in all the heaps, and the live blocks in them.
pub data BlockSizeUsage { block_size: Size, held: Size, used: Size }

// The allocations and frees so far, by how many times they took a lock.
pub data Calls { one_lock: Int = 0, more_locks: Int = 0 }

// Both lists are by class.
pub fn block_sizes(accounts: [Account], used: [Size]) -> List<BlockSizeUsage> {
  var sizes = List<BlockSizeUsage>()
  for class, account in accounts {
    if account.held == 0 { continue }
    block_size = size_class.block_size(class)
    sizes.push(BlockSizeUsage { block_size, held: account.held, used: used[class] })
  }

  sizes
}

pub fn Report.held(self) -> Int { @threads.sum(heap => heap.held) + @common.held + @large }

pub fn Report.used(self) -> Int { @threads.sum(heap => heap.used) + @common.used + @large }

pub fn Report.is_within_bound(self) -> Bool { @held() <= @bound }

Report is Shown {
  fn text(self) -> Text {
    var lines: List<Text> = [row("", "held", "used")]
    for number, heap in @threads { lines.push(usage_row("thread {number}", heap)) }
    lines.push(usage_row("common", @common))
    lines.push(usage_row("large blocks", Usage { held: @large, used: @large }))
    lines.push(usage_row("total", Usage { held: @held(), used: @used() }))
    lines.push(row("bound, from peak", @bound.with_commas(), @peak_used.with_commas()))
    lines.push(if @is_within_bound() { "within the bound" } else { "OVER THE BOUND" })
    all_calls = @calls.one_lock + @calls.more_locks
    lines.push("{@calls.one_lock.with_commas()} of {all_calls.with_commas()} calls took one lock")
    if @cap is some(cap) {
      lines.push(amount_row("cap", cap.size))
      lines.push(amount_row("most ever held", cap.most_held))
      lines.push(amount_row("refusals", cap.refusals))
    }

    if not @block_sizes.is_empty() { lines.push(row("block size", "held", "used")) }
    for BlockSizeUsage { block_size, held, used } in @block_sizes {
      lines.push(usage_row(block_size.with_commas(), Usage { held, used }))
    }

    lines.join("\n")
  }
}

fn usage_row(name: Str, usage: Usage) -> Text {
  row(name, usage.held.with_commas(), usage.used.with_commas())
}

fn amount_row(name: Str, amount: Int) -> Text { row(name, amount.with_commas(), "").trim_end() }

fn row(name: Str, held: Str, used: Str) -> Text {
  "{name.pad_end(16)} {held.pad_start(15)} {used.pad_start(15)}"
}

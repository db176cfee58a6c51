// Compares the allocator's reports with those of a plain version, which has no locks, keeps all of
// its slabs in one list, and searches it for every choice. One different choice of a slab soon
// shows in what some heap holds or uses.
import heaps { Block, Heaps, Options, OverCap, Usage }
import random

const threads = 3
const common = -1

// `filed` says when the slab joined its group. Within a group, the latest is chosen.
data PlainSlab { owner: Int, block_size: Int, used: Int = 0, filed: Int = 0 }

type Plain {
  options: Options,
  slabs: Map<Int, PlainSlab> = Map(),
  // The most that's been counted in use, by block size.
  peaks: Map<Int, Int> = Map(),
  // The blocks that have been borrowed in a row, by the thread that lent them and their size.
  loans: Map<(Int, Int), Int> = Map(),
  large: Int = 0,
  calls: Int = 0,
  refusals: Int = 0,
  most_held: Int = 0,
  clock: Int = 0,
}

fn rounded(size: Int) -> Int {
  var block_size = 16, step = 16
  while block_size < size {
    if block_size == 8 * step { step *= 2 }
    block_size += step
  }

  block_size
}

fn Plain.group(self, slab: PlainSlab) -> Int {
  if slab.used == 0 { return 0 }
  if slab.used + slab.block_size > @options.slab_size { return 9 }
  1 + 8 * slab.used / @options.slab_size
}

fn Plain.usage(self, counts: fn(PlainSlab) -> Bool) -> Usage {
  var usage = Usage {}
  for _, slab in @slabs {
    if not counts(slab) { continue }
    usage = Usage { held: usage.held + @options.slab_size, used: usage.used + slab.used }
  }

  usage
}

fn Plain.is_over(self, usage: Usage, allowance: Int) -> Bool {
  unused = usage.held - usage.used
  unused > allowance and 8 * unused > @options.unused_eighths * usage.held
}

// Returns the slab with the highest rank, of those that have one.
fn Plain.best(self, owner: Int, block_size: Int, rank: fn(Int) -> Int?) -> Int? {
  var choice: Int? = none, highest = (Int.min_value(), 0)
  for id, slab in @slabs {
    if slab.owner != owner or slab.block_size != block_size { continue }
    if rank(@group(slab)) is some(place) and (place, slab.filed) > highest {
      (choice, highest) = (some(id), (place, slab.filed))
    }
  }

  choice
}

fn Plain.fullest(self, owner: Int, block_size: Int) -> Int? {
  @best(owner, block_size, group => if group < 9 { some(group) } else { none })
}

fn Plain.sparsest(self, owner: Int, block_size: Int) -> Int? {
  most = 8 - @options.unused_eighths
  @best(owner, block_size, group => if group <= most { some(-group) } else { none })
}

fn Plain.change(edit self, id: Int, owner: Int, bytes: Int) {
  before = @slabs[id]
  var after = PlainSlab { ..before, owner, used: before.used + bytes }
  @clock += 1
  if owner != before.owner or @group(after) != @group(before) { after.filed = @clock }
  @slabs[id] = after
  if owner == common and after.used == 0 { _ = @slabs.swap_remove(id) }
}

fn Plain.surrender_excess(edit self, thread: Int) {
  while @is_over(@usage(slab => slab.owner == thread), @options.allowance) {
    var choice = 0, most_unused = 0
    for block_size in @peaks.keys().sorted() {
      usage = @usage(slab => slab.owner == thread and slab.block_size == block_size)
      if usage.held - usage.used > most_unused and @sparsest(thread, block_size) is some(id) {
        (choice, most_unused) = (id, usage.held - usage.used)
      }
    }

    @change(choice, common, 0)
  }
}

fn Plain.count_use(edit self, block_size: Int) {
  used = @usage(slab => slab.block_size == block_size).used
  @peaks[block_size] = max(@peaks[block_size], used)
}

fn Plain.bound(self, block_size: Int) -> Int {
  @peaks[block_size] * 8 / (8 - @options.unused_eighths) + threads * @options.slab_size
}

fn Plain.is_at_bound(self, block_size: Int) -> Bool {
  @usage(slab => slab.block_size == block_size).held + @options.slab_size > @bound(block_size)
}

fn Plain.fits(self, slabs: Int, bytes: Int) -> Bool {
  cap = @options.cap else return true
  slabs * @options.slab_size + @large + bytes <= cap
}

fn Plain.refuses(self, size: Int) -> Bool {
  pinned = @slabs.count((_, slab) => slab.used > 0)
  if size > @options.slab_size / 8 { return not @fits(pinned, size) }
  not @slabs.any((_, slab) => slab.block_size == rounded(size) and @group(slab) < 9)
    and not @fits(pinned, @options.slab_size)
}

// Releases empty slabs until this many more bytes fit. Returns false if they run out first.
fn Plain.release_for(edit self, bytes: Int) -> Bool {
  while not @fits(@slabs.size, bytes) {
    empty = @slabs.values().filter(slab => slab.used == 0)
    first = empty.max_by(slab => {
      in_thread = empty.filter(other => other.owner == slab.owner)
      in_size = in_thread.count(other => other.block_size == slab.block_size)
      (in_thread.size, -slab.owner, in_size, -slab.block_size)
    }) else return false

    @change(@sparsest(first.owner, first.block_size) else panic("it's empty"), common, 0)
  }

  @most_held = max(@most_held, @slabs.size * @options.slab_size + @large + bytes)
  true
}

fn Plain.fullest_of_all_threads(self, block_size: Int) -> Int {
  List
      .filled_by(threads, thread => @fullest(thread, block_size))
      .filter_map(id => id)
      .max_by(id => (@group(@slabs[id]), -@slabs[id].owner))
    else panic("it wasn't refused")
}

fn Plain.supply(edit self, block_size: Int) -> Int {
  if @fullest(common, block_size) is some(id) { return id }
  _ = @peaks.get_or_insert(block_size, 0)
  if @is_at_bound(block_size) { @count_use(block_size) }
  if @is_at_bound(block_size) {
    for thread in 0..threads {
      while @is_over(
        @usage(slab => slab.owner == thread and slab.block_size == block_size),
        @options.slab_size,
      ) {
        @change(@sparsest(thread, block_size) else panic("it has a sparse slab"), common, 0)
      }
    }
  }

  @fullest(common, block_size) else {
    if not @release_for(@options.slab_size) { return @fullest_of_all_threads(block_size) }
    @clock += 1
    @slabs[@clock] = PlainSlab { owner: common, block_size }
    @clock
  }
}

// Returns the block's slab, or none for a large block.
fn Plain.allocate(edit self, thread: Int, size: Int) -> Int? {
  @calls += 1
  if size > @options.slab_size / 8 {
    expect @release_for(size)
    @large += size
    return none
  }

  block_size = rounded(size)
  id = @fullest(thread, block_size) else @supply(block_size)
  owner = @slabs[id].owner
  if owner != common and owner != thread {
    @loans.get_or_insert((owner, block_size), 0) += 1
    if @loans[(owner, block_size)] < @options.slab_size / 4096 {
      @change(id, owner, block_size)
      return id
    }
  }

  @loans[(owner, block_size)] = 0
  @change(id, thread, block_size)
  @surrender_excess(thread)
  if owner != common { @surrender_excess(owner) }
  id
}

fn Plain.free(edit self, slab: Int?, size: Int) {
  @calls += 1
  id = slab else {
    @large -= size
    return
  }

  owner = @slabs[id].owner
  @change(id, owner, -rounded(size))
  if owner != common { @surrender_excess(owner) }
}

// Within a group, the slab that the thread would have chosen first is the first to arrive.
fn Plain.retire(edit self, thread: Int, successor: Int) {
  if thread == successor { return }
  ids = @slabs.keys().filter(id => @slabs[id].owner == thread)
  for id in ids.sorted_by(id => -@slabs[id].filed) { @change(id, successor, 0) }
  @surrender_excess(successor)
}

fn Plain.expect_same_report(edit self) {
  var bound = @large, block_sizes = List<heaps.BlockSizeUsage>()
  for block_size in @peaks.keys().sorted() {
    @count_use(block_size)
    Usage { held, used } = @usage(slab => slab.block_size == block_size)
    if @peaks[block_size] > 0 or held > 0 { bound += @bound(block_size) }
    if held > 0 {
      block_sizes.push(heaps.BlockSizeUsage { block_size, held, used })
    }
  }

  report = heaps.report()
  expect report.threads == List.filled_by(threads, thread => @usage(slab => slab.owner == thread))
  expect report.common == @usage(slab => slab.owner == common) and report.large == @large
  expect report.peak_used == @peaks.values().sum() and report.bound == bound
  expect report.calls.one_lock + report.calls.more_locks == @calls
  expect report.block_sizes == block_sizes
  expect report.cap == @options.cap.map(size => heaps.CapReport {
    size,
    refusals: @refusals,
    most_held: @most_held,
  })
}

type Live { block: Block, slab: Int?, mark: u8 }

// Has spells of mostly allocating and of mostly freeing, each by one thread and with its own sizes.
// A report also updates the peaks, so `between_reports` changes the choices.
fn compare(
  options: Options,
  seed: u64,
  largest: Size,
  spell: Size,
  between_reports: Size,
  has_retirements: Bool = false,
) {
  var plain = Plain { options }, all = List<Live>(), rng = random.new(seed)
  with Heaps = heaps.new(threads, options) {
    for number in 0..8 {
      (thread, high) = (rng.below(threads), rng.between(0, largest))
      (low, is_in_order) = (rng.between(0, high), rng.below(2) == 0)
      for step in 0..spell {
        if all.is_empty() or rng.below(10) < if number % 3 == 2 { 1 } else { 8 } {
          // Under a cap, a few blocks are large enough to need several slabs released.
          is_huge = options.cap is not none and rng.below(16) == 0
          size = if is_huge { rng.below(5 * options.slab_size) } else { rng.between(low, high) }
          mark = u8(rng.below(256))
          if plain.refuses(size) {
            expect heaps.allocate(thread, size) fails OverCap { .. }
            plain.refusals += 1
          } else {
            var block = heaps.allocate(thread, size)
            block.write(0, List.filled(size, mark))
            all.push(Live { block, slab: plain.allocate(thread, size), mark })
          }
        } else {
          Live { block, slab, mark } = all.remove(if is_in_order { 0 } else { rng.below(all.size) })
          expect block.contents() == List.filled(block.size, mark)
          plain.free(slab, block.size)
          block.free()
        }

        if has_retirements and rng.below(12) == 0 {
          (retiring, successor) = (rng.below(threads), rng.below(threads))
          plain.retire(retiring, successor)
          heaps.retire(retiring, successor)
        }

        if step % between_reports == 0 { plain.expect_same_report() }
      }
    }

    rng.shuffle(edit all)
    for step, live in take all {
      expect live.block.contents() == List.filled(live.block.size, live.mark)
      plain.free(live.slab, live.block.size)
      live.block.free()
      if step % between_reports == 0 { plain.expect_same_report() }
    }

    plain.expect_same_report()
  }
}

type Shift = Int where 7 <= it <= 11
type Slabs = Int where 0 <= it <= 6

test "the reports are the plain version's" (
  seed: u64,
  shift: Shift,
  allowance: Slabs,
  unused_eighths: heaps.Eighths,
  reports_each_call: Bool,
) {
  slab_size = 1 << shift
  options = Options { slab_size, allowance: allowance * slab_size, unused_eighths }
  compare(options, seed, slab_size / 7, 40, if reports_each_call { 1 } else { 100 })
}

test "the reports are the plain version's with slabs of many blocks, and of many sizes" {
  (slab_size, largest) = each((1 << 12, 40), (1 << 16, 600), (1 << 16, 9000), (1 << 19, 70_000))
  compare(Options { slab_size, allowance: each(0, 5) * slab_size }, 1, largest, 300, 50)
}

type Quarters = Int where 0 <= it <= 64

test "the reports are the plain version's under a cap" (
  seed: u64,
  shift: Shift,
  allowance: Slabs,
  unused_eighths: heaps.Eighths,
  cap: Quarters,
  reports_each_call: Bool,
) {
  slab_size = 1 << shift
  options = Options {
    slab_size,
    allowance: allowance * slab_size,
    unused_eighths,
    cap: cap * slab_size / 4,
  }

  compare(options, seed, slab_size / 7, 40, if reports_each_call { 1 } else { 100 })
}

type LendingShift = Int where 13 <= it <= 16
type FewSlabs = Int where 1 <= it <= 8

test "the reports are the plain version's as threads borrow blocks under a cap" (
  seed: u64,
  shift: LendingShift,
  allowance: Slabs,
  cap: FewSlabs,
  has_retirements: Bool,
) {
  slab_size = 1 << shift
  options = Options { slab_size, allowance: allowance * slab_size, cap: cap * slab_size }
  compare(options, seed, 64, 40, 1, has_retirements)
}

test "the reports are the plain version's as threads retire" (
  seed: u64,
  shift: Shift,
  allowance: Slabs,
  unused_eighths: heaps.Eighths,
  cap: Quarters?,
  reports_each_call: Bool,
) {
  slab_size = 1 << shift
  options = Options {
    slab_size,
    allowance: allowance * slab_size,
    unused_eighths,
    cap: cap.map(quarters => quarters * slab_size / 4),
  }

  between_reports = if reports_each_call { 1 } else { 100 }
  compare(options, seed, slab_size / 7, 40, between_reports, has_retirements: true)
}

// Decides whether more memory may be taken, and so keeps the total within the bound and any cap.
//
// Each class has its own bound, since a slab with a live block can't serve any other size. That
// bound comes from the most that all the threads together were ever counted using. Counting takes
// every lock, so it's only done when a class reaches its bound, and for a report. The counts may
// miss the true peak, but that only makes the bound tighter.
import ./limits { Amount, Options, Usage }
import ./size_class { Class }

pub data Account { held: Size = 0, peak_used: Size = 0 }

pub type Ledger {
  pub readonly options: Options,
  pub readonly threads: Size,
  pub readonly accounts: List<Account>,
  // These stay at 0 without a cap, so that a large block needs only its own heap's lock.
  pub readonly large: Amount = 0,
  pub readonly most_held: Amount = 0,
  pub readonly refusals: Int = 0,
}
  claim @accounts.size == @options.class_count()
  // The bound, without rounding: held <= peak / (1 - fraction) + a slab for each thread.
  claim every account in @accounts {
    (account.held - @threads * @options.slab_size) * (8 - @options.unused_eighths)
      <= 8 * account.peak_used
  }
  claim if @options.cap is some(cap) { @total() <= @most_held <= cap }

pub spec fn Ledger.total(self) -> Int { @accounts.sum(account => account.held) + @large }

pub spec fn Ledger.held(self, class: Int) -> Int { @accounts.get(class)?.held else 0 }

// Whether the most ever held is what it was, unless there's a cap and the total is now higher.
pub spec fn Ledger.tracks_most_held(self, before: Ledger) -> Bool {
  @most_held
    == if @options.cap is none { before.most_held } else { max(before.most_held, @total()) }
}

// Whether it counts this much more in large blocks, and is otherwise the same.
pub spec fn Ledger.gained_large(self, size: Int, before: Ledger) -> Bool {
  @large == before.large + size
    and identical(self, Ledger { ..before, large: @large, most_held: @most_held })
}

// Whether it counts this much more for the class, and is otherwise the same.
pub spec fn Ledger.gained(self, class: Int, held: Int, before: Ledger) -> Bool {
  (@options, @threads, @accounts.size) == (before.options, before.threads, before.accounts.size)
    and (@large, @refusals) == (before.large, before.refusals)
    and @total() == before.total() + held
    and @tracks_most_held(before)
    and (every other: Class {
      @held(other) == before.held(other) + if other == class { held } else { 0 }
    })
    and every other, account in @accounts { account.peak_used == before.accounts[other].peak_used }
}

pub fn Ledger.new(threads: Size, options: Options) -> Ledger {
  claim every account in result.accounts { account == Account {} }
  claim result.large == 0 and result.most_held == 0 and result.refusals == 0

  Ledger { options, threads, accounts: List.filled(options.class_count(), Account {}) }
}

// Whether the class could have one more slab within its bound. `shortfall` answers for the cap.
pub fn Ledger.bound_has_room(self, class: Class) -> Bool {
  account = @accounts[class]
  account.held + @options.slab_size <= class_bound(account.peak_used, @threads, @options)
}

// The bytes that would have to be released for this many more to fit under the cap.
pub fn Ledger.shortfall(self, bytes: Size) -> Size {
  claim result == if @options.cap is some(cap) { max(@total() + bytes - cap, 0) } else { 0 }

  cap = @options.cap else return 0
  max(bytes - (cap - total_of(@accounts, @large)), 0)
}

// Counts a new slab, or returns false if the bound or the cap has no room for one.
pub fn Ledger.add_slab(edit self, class: Class) -> Bool {
  claim result
    == ((old self).bound_has_room(class) and (old self).shortfall(@options.slab_size) == 0)
  claim @accounts[class].held
    == old @accounts[class].held + if result { @options.slab_size } else { 0 }
  claim @gained(class, if result { @options.slab_size } else { 0 }, old self)

  if not @bound_has_room(class) or @shortfall(@options.slab_size) > 0 { return false }
  @accounts[class].held += @options.slab_size
  if @options.cap is not none { @most_held = max(@most_held, total_of(@accounts, @large)) }
  true
}

pub fn Ledger.remove_slab(edit self, class: Class) {
  claim @gained(class, -@options.slab_size, old self)

  @accounts[class].held -= @options.slab_size
}

// Counts a new large block, and returns the most that was held before it. Returns none if the cap
// has no room for it.
pub fn Ledger.add_large(edit self, size: Size) -> Amount? {
  require @options.cap is not none
  claim result == if (old self).shortfall(size) == 0 { some(old @most_held) } else { none }
  claim @gained_large(if result is none { 0 } else { size }, old self)
  claim @tracks_most_held(old self)

  if @shortfall(size) > 0 { return none }
  before = @most_held
  @large += size
  @most_held = max(before, total_of(@accounts, @large))
  before
}

pub fn Ledger.remove_large(edit self, size: Size) {
  claim @gained_large(-size, old self) and @tracks_most_held(old self)

  @large -= size
}

// Undoes `add_large`, for a block that never got its memory. Any higher total since then had it in.
pub fn Ledger.withdraw_large(edit self, size: Size, most_held_before: Amount) {
  claim @gained_large(-size, old self)

  @large -= size
  if @most_held > most_held_before { @most_held = max(most_held_before, @most_held - size) }
}

pub fn Ledger.count_refusal(edit self) { @refusals += 1 }

// `used` has to have been counted in all the heaps at one moment.
pub fn Ledger.record_use(edit self, class: Class, used: Size) {
  claim @accounts[class].peak_used == max(old @accounts[class].peak_used, used)
  claim every other, account in @accounts { other == class or account == (old @accounts)[other] }

  @accounts[class].peak_used = max(@accounts[class].peak_used, used)
}

// The most that all the slabs may come to. A class that's not been used adds nothing.
pub fn Ledger.bound(self) -> Int {
  claim @accounts.sum(account => account.held) <= result

  @accounts.sum(account => {
    if account == Account {} { 0 } else { class_bound(account.peak_used, @threads, @options) }
  })
}

fn total_of(accounts: [Account], large: Amount) -> Int {
  accounts.sum(account => account.held) + large
}

fn class_bound(peak_used: Size, threads: Size, options: Options) -> Int {
  peak_used * 8 / (8 - options.unused_eighths) + threads * options.slab_size
}

// Why the bound never turns an allocation away. The caller's slabs of the class are all full, the
// common heap has none, and each other thread has been cut back to one unused slab or its fraction.
pub proof fn cutting_back_makes_room(ledger: Ledger, class: Class, caller: Usage, others: [Usage]) {
  require class < ledger.accounts.size, ledger.threads == others.size + 1
  require 8 * (caller.held - caller.used) <= caller.held
  require every other in others {
    other.is_within(ledger.options.slab_size, ledger.options.unused_eighths)
  }

  require ledger.accounts[class].held == caller.held + others.sum(other => other.held)
  require ledger.accounts[class].peak_used >= caller.used + others.sum(other => other.used)
  claim ledger.bound_has_room(class)

  limits_add_up(others, ledger.options)
}

proof fn limits_add_up(heaps: [Usage], options: Options) {
  require every heap in heaps { heap.is_within(options.slab_size, options.unused_eighths) }
  claim (heaps.sum(heap => heap.held) - heaps.size * options.slab_size)
      * (8 - options.unused_eighths)
    <= 8 * heaps.sum(heap => heap.used)

  if not heaps.is_empty() { limits_add_up(heaps[..heaps.size - 1], options) }
}

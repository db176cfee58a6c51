// The slabs of one heap, filed by block size and by how full they are.
//
// Each class has a doubly linked list for each group, and a bit that says whether the list has any
// slabs. So finding the fullest group and refiling a slab both take constant time.
//
// Threads that free a heap's blocks take turns with the one that allocates them, and a cache line
// that one changes is slow for the next to load. So the padding keeps what changes with each call
// apart from the pointers that lead to it, which lets a call load all of those lines at once.

part proofs/shelves

import ./high_water { HighWater }
import ./limits { Eighths, Options, Usage }
import ./size_class { Class }
import ./slab { Slab, SlabId }

// Where a slab is on one heap's shelves. It may change whenever another slab leaves them.
pub type Slot = u32

const no_slot: Slot = 0xffff_ffff

// Group 0 has the empty slabs, and group g the ones that are up to, but not quite, g eighths full.
// Slabs with no room for a block are in a group of their own, which needs no list.
type Group = u8 where it <= 9

const full: Group = 9

// An entry takes two cache lines. The first only changes as the slab grows, and is all that a read
// or a write needs.
type Entry {
  slab: Slab,
  group: Group = full,
  previous: Slot = no_slot,
  next: Slot = no_slot,
  padding: [u8; 24] = [0; 24],
  // When it joined its list.
  filed: ProofOnly<Tick> = proof_only(Tick { count: 0 }),
}

// The slabs of one class, in one cache line. Bit g of `occupied` is set if group g has any.
type Shelf {
  firsts: [Slot; 9] = [no_slot; 9],
  occupied: u16 = 0,
  held: Size = 0,
  // The empty slabs after the first, whose list can be too long to walk each time that a cap needs
  // room. Counting the first too would slow a thread that allocates and frees one block.
  more_empty: Size = 0,
  padding: [u8; 8] = [0; 8],
}

pub type Shelves {
  pub readonly options: Options,
  // With no gaps, so that the records are only of the slabs that are here now.
  entries: List<Entry> = [],
  shelves: List<Shelf>,
  used_by_class: List<Size>,
  // By slab id. This one never shrinks, as a map in its place would slow every call.
  slots: List<Slot> = [],
  // The slabs that `entries` keeps room for, however few are here.
  room_for: Size = 0,
  high_water: HighWater = HighWater.new(),
  padding: [u8; 32] = [0; 32],
  pub readonly usage: Usage = Usage {},
  clock: ProofOnly<Tick> = proof_only(Tick { count: 0 }),
}
  claim every pub method { @is_valid() and @options == old @options }

// The indexes, the lists and the totals agree with the slabs themselves.
pub spec fn Shelves.is_valid(self) -> Bool {
  @knows_each_slot()
    and @links_each_group()
    and @files_each_slab()
    and @counts_each_slab()
    and @counts_empty_slabs()
}

// The slab with this id, if it's on these shelves.
pub spec fn Shelves.with_id(self, id: Int) -> Slab? { @in_slot(@slots.get(id) else no_slot) }

pub spec fn Shelves.in_slot(self, slot: Int) -> Slab? {
  if @entries.get(slot) is some(entry) { entry.slab } else { none }
}

// The size of this class's slabs, and of the live blocks in them, counted from the slabs.

pub spec fn Shelves.held_in(self, class: Int) -> Int {
  @entries.sum(entry => held_by(entry, class))
}

pub spec fn Shelves.used_in(self, class: Int) -> Int {
  @entries.sum(entry => used_by(entry, class))
}

// How many slabs have no live block, in one class and in all, counted from the slabs.

pub spec fn Shelves.empty_in(self, class: Int) -> Int {
  @entries.sum(entry => Int(entry.slab.class() == class and entry.slab.used() == 0))
}

pub spec fn Shelves.empty_in_all(self) -> Int {
  range_list(0, @options.class_count()).sum(class => @empty_in(class))
}

// Whether these are all the changes to what's held and used.
pub spec fn Shelves.gained(self, class: Int, held: Int, used: Int, before: Shelves) -> Bool {
  @usage.held == before.usage.held + held
    and @usage.used == before.usage.used + used
    and every other: Class {
      @held_in(other) == before.held_in(other) + (if other == class { held } else { 0 })
        and @used_in(other) == before.used_in(other) + (if other == class { used } else { 0 })
    }
}

// Whether every other slab is here just if it was, and is unchanged.
pub spec fn Shelves.changed_only(self, id: Int, before: Shelves) -> Bool {
  every other: SlabId {
    other == id or identical(@with_id(other), before.with_id(other))
  }
}

// Whether all that has changed is the room that's kept for slabs that aren't here.
pub spec fn Shelves.changed_only_room(self, before: Shelves) -> Bool {
  identical(self, Shelves { ..before, room_for: @room_for, high_water: @high_water })
}

// Whether these shelves are the others with just this slab added.
pub spec fn Shelves.adds(self, slab: Slab, without: Shelves) -> Bool {
  identical(@with_id(slab.id), some(slab))
    and without.with_id(slab.id) is none
    and @changed_only(slab.id, without)
    and slab.size() == @options.slab_size
    and @options == without.options
    and @gained(slab.class(), slab.size(), slab.used(), without)
}

pub spec fn Shelves.is_bare(self) -> Bool {
  @usage == Usage {} and every id: SlabId { @with_id(id) is none }
}

// The spec's rule for a thread's heap.
pub spec fn Shelves.keeps_limits(self) -> Bool { within_limits(@usage.held, @usage.used, @options) }

spec fn within_limits(held: Int, used: Int, options: Options) -> Bool {
  held - used <= options.allowance or 8 * (held - used) <= options.unused_eighths * held
}

// Whether the slab in this slot has more than the permitted fraction unused.
pub spec fn Shelves.is_sparse(self, slot: Int) -> Bool {
  @in_slot(slot) is some(slab)
    and 8 * (slab.size() - slab.used()) > @options.unused_eighths * slab.size()
}

pub spec fn Shelves.has_room(self, class: Int) -> Bool {
  any id: SlabId {
    @with_id(id) is some(slab) and slab.class() == class and slab.has_room()
  }
}

// Whether no slab of the same class that has room is in a fuller group.
pub spec fn Shelves.has_none_fuller(self, slab: Slab) -> Bool {
  every id: SlabId {
    if @with_id(id) is some(rival) and rival.class() == slab.class() and rival.has_room() {
      fullness(rival) <= fullness(slab)
    }
  }
}

// Whether no class has more empty slabs than this one, and no smaller class has as many.
pub spec fn Shelves.has_most_empty(self, class: Int) -> Bool {
  every rival in 0..@options.class_count() {
    @empty_in(rival) + Int(rival < class) <= @empty_in(class)
  }
}

// Slabs are ranked by the eighths that are in use, and an empty one comes below any other.
pub spec fn fullness(slab: Slab) -> Int {
  if slab.used() == 0 { -1 } else { 8 * slab.used() / slab.size() }
}

pub fn Shelves.new(options: Options) -> Shelves {
  claim result.is_valid() and result.options == options and result.usage == Usage {}
  claim every id: SlabId { result.with_id(id) is none }
  claim every class: Class { result.held_in(class) == 0 }

  shelves = List.filled(options.class_count(), Shelf {})
  Shelves { options, shelves, used_by_class: List.filled(shelves.size, 0) }
}

// Returns that slab's slot, if it's on these shelves.
pub inline fn Shelves.find(self, id: SlabId) -> Slot? {
  proved require @is_valid()
  claim every slot: Slot {
    (result == slot) == (@in_slot(slot) is some(slab) and slab.id == id)
  }

  slot = try @slots.get(id)
  if slot == no_slot { none } else { slot }
}

pub inline fn Shelves.slab(self, slot: Slot) -> read Slab { @entries[slot].slab }

// The fuller a slab is, the higher its group.
pub fn Shelves.group(self, slot: Slot) -> Size {
  proved require @is_valid()
  claim @in_slot(slot) is some(slab) and if slab.has_room() { result == 1 + fullness(slab) }

  @entries[slot].group
}

pub inline fn Shelves.read(self, slot: Slot, block: u32, at: Size, edit into: [u8]) {
  claim @in_slot(slot) is some(slab) and every i, byte in into { byte == slab.byte(block, at + i) }

  @entries[slot].slab.read(block, at, edit into)
}

pub inline fn Shelves.write(edit self, slot: Slot, block: u32, at: Size, bytes: [u8]) {
  proved require @is_valid()
  claim @in_slot(slot) is some(slab) and @changed_only(slab.id, old self)
  claim @gained(0, 0, 0, old self)
  claim (old self).in_slot(slot) is some(was)
    and @in_slot(slot) is some(now)
    and now.wrote(block, at, bytes, was)

  @entries[slot].slab.write(block, at, bytes)
}

// Returns a slab from the fullest group that has room for a block of this class.
pub inline fn Shelves.fullest_with_room(self, class: Class) -> Slot? {
  proved require @is_valid()
  claim if result is some(slot) {
    @in_slot(slot) is some(slab) and slab.class() == class and slab.has_room()
  }

  claim if result is some(slot) {
    @in_slot(slot) is some(slab) and @has_none_fuller(slab)
  } else {
    not @has_room(class)
  }

  shelf = @shelves[class]
  proof highest_bit(shelf.occupied)
  prove every slot: Slot {
    if @group_at(slot) != full { @first(@class_at(slot), @group_at(slot)) != no_slot }
  } by {
    list_has_a_first(self, slot)
  }

  if shelf.occupied == 0 { return none }
  group = shelf.occupied.bit_width() - 1
  prove @is_in(shelf.firsts[group], class, group)
  prove every slot: Slot {
    if @class_at(slot) == class and @group_at(slot) != full {
      @starts_list(class, @group_at(slot)) and @group_at(slot) <= group
    }
  }

  shelf.firsts[group]
}

// Whether a thread's heap would be within its limits with this many fewer bytes in use.
pub inline fn Shelves.is_within_limits(self, after_freeing: Size = 0) -> Bool {
  usage = Usage { held: @usage.held, used: @usage.used - after_freeing }
  usage.is_within(@options.allowance, @options.unused_eighths)
}

// Returns the slab to give up next, or none if a thread's heap may keep them all.
//
// It comes from the class with the most unused space. The emptiest slab of all is often the only
// one of a class that's seldom used, and the next such allocation would just fetch it back.
pub fn Shelves.excess(self) -> Slot? {
  proved require @is_valid()
  claim never panics
  claim if result is some(slot) {
    not @keeps_limits() and @is_sparse(slot)
  } else {
    @keeps_limits()
  }

  if @is_within_limits() { return none }

  var choice: Slot? = none, most_unused = 0
  for class, shelf in @shelves {
    invariant if choice is some(slot) {
      @is_sparse(slot)
    } else {
      most_unused == 0
        and 8 * (@shelves[..class].sum(done => done.held) - @used_by_class[..class].sum())
          <= @options.unused_eighths * @shelves[..class].sum(done => done.held)
    }

    proof sparsest_is_sparse(self, class)
    unused = @unused_in(class)
    if unused > most_unused and shelf.sparsest(@options) is some(slot) {
      (choice, most_unused) = (some(slot), unused)
    }
  }

  choice else panic("a heap that's over its fraction has a slab that's over it too")
}

// Whether a slab with this much in use would be the first that `excess` chose, if it were added.
// The class's other slabs have to be full.
pub fn Shelves.would_give_up(self, class: Class, used: Size) -> Bool {
  // A slab that the thread may keep is never turned down.
  claim if result {
    8 * (@options.slab_size - used) > @options.unused_eighths * @options.slab_size
      and not within_limits(@usage.held + @options.slab_size, @usage.used + used, @options)
  }

  (size, eighths) = (@options.slab_size, @options.unused_eighths)
  usage = Usage { held: @usage.held + size, used: @usage.used + used }
  if usage.is_within(@options.allowance, eighths) { return false }
  if Usage { held: size, used }.is_within(0, eighths) { return false }

  unused = @unused_in(class) + size - used
  for other, shelf in @shelves {
    goes_first = (@unused_in(other), -other) > (unused, -class)
    if goes_first and shelf.sparsest(@options) is not none { return false }
  }

  true
}

// Like `excess`, for a class that has reached its bound. A thread may then keep only one slab's
// worth of that class unused, or the permitted fraction.
pub fn Shelves.excess_in_class(self, class: Class) -> Slot? {
  require class < @shelves.size
  proved require @is_valid()
  claim never panics
  claim if result is some(slot) {
    @is_sparse(slot)
  } else {
    unused = @held_in(class) - @used_in(class)
    unused <= @options.slab_size or 8 * unused <= @options.unused_eighths * @held_in(class)
  }

  shelf = @shelves[class]
  usage = Usage { held: shelf.held, used: @used_by_class[class] }
  if usage.is_within(@options.slab_size, @options.unused_eighths) { return none }
  proof sparsest_is_sparse(self, class)
  shelf.sparsest(@options) else panic("a class that's over its fraction has a slab that's over it")
}

pub fn Shelves.empty_slab_count(self) -> Size {
  proved require @is_valid()
  claim result == @empty_in_all()

  proof empty_slabs_are_counted(self)
  @shelves.sum(shelf => shelf.empty_slabs())
}

// Returns an empty slab of the class that has the most, or of the smallest such class.
pub fn Shelves.empty_slab(self) -> Slot? {
  proved require @is_valid()
  claim if result is some(slot) {
    @in_slot(slot) is some(slab) and slab.used() == 0 and @has_most_empty(slab.class())
  } else {
    @empty_in_all() == 0
  }

  proof empty_slabs_are_counted(self)
  class = try @shelves.find_max_by(shelf => shelf.empty_slabs())
  if @shelves[class].empty_slabs() == 0 { return none }
  proof empty_slab_is_listed(self, class)
  @shelves[class].firsts[0]
}

// Returns the slab to take next when they're all to go, or none if there are none left. Those with
// room go in the order that allocations would choose them. The full ones, which are in no list, go
// last.
pub fn Shelves.next_to_pass_on(self) -> Slot? {
  proved require @is_valid()
  claim if result is some(slot) { @in_slot(slot) is not none } else { @is_bare() }

  if @entries.is_empty() { return none }
  class = @shelves.find_where(shelf => shelf.occupied != 0) else return Slot(@entries.size - 1)
  @fullest_with_room(class)
}

pub fn Shelves.used_in_class(self, class: Class) -> Size {
  proved require @is_valid()
  claim result == @used_in(class)

  @used_by_class[class]
}

// Takes a block from a slab that has room, and returns the slab's id and the block's number.
pub inline fn Shelves.allocate(edit self, slot: Slot) -> (SlabId, u32) {
  proved require @is_valid()
  claim @changed_only(result.0, old self)
  claim @in_slot(slot) is some(slab) and @gained(slab.class(), 0, slab.block_size, old self)
  claim (old self).in_slot(slot) is some(was)
    and @in_slot(slot) is some(now)
    and now.id == result.0
    and now.handed_out(result.1, was)

  edit entry = @entries[slot]
  block = entry.slab.allocate()
  (id, class, block_size) = (entry.slab.id, entry.slab.class(), entry.slab.block_size)
  if group_of(entry.slab) != entry.group { @refile(slot) }
  @count_use(class, block_size)
  (id, block)
}

pub inline fn Shelves.free(edit self, slot: Slot, block: u32) {
  proved require @is_valid()
  claim @in_slot(slot) is some(slab) and @changed_only(slab.id, old self)
  claim @in_slot(slot) is some(slab) and @gained(slab.class(), 0, -Int(slab.block_size), old self)
  claim (old self).in_slot(slot) is some(was)
    and @in_slot(slot) is some(now)
    and now.took_back(block, was)

  edit entry = @entries[slot]
  entry.slab.free(block)
  (class, block_size) = (entry.slab.class(), entry.slab.block_size)
  if group_of(entry.slab) != entry.group { @refile(slot) }
  @count_use(class, -Int(block_size))
}

pub fn Shelves.insert(edit self, take slab: Slab) -> Slot {
  proved require @is_valid()
  claim @adds(slab, old self) and identical(@in_slot(result), some(slab))

  if @find(slab.id) is not none or slab.size() != @options.slab_size {
    panic("the slab is one of this allocator's, and isn't here yet")
  }

  (class, used) = (slab.class(), slab.used())
  if @entries.size == no_slot { panic("a heap has a slot for each of its slabs") }
  slot = Slot(@entries.size)
  @count_held(class, @options.slab_size)
  @count_use(class, used)
  @slots.grow_to(Int(slab.id) + 1, no_slot)
  @slots[slab.id] = slot
  @entries.push(Entry { slab })
  prove @gained(class, @options.slab_size, used, old self)
  prove @counts_each_slab()
  prove @counts_empty_slabs()
  @refile(slot)
  slot
}

pub fn Shelves.remove(edit self, slot: Slot) -> Slab {
  proved require @is_valid()
  claim (old self).adds(result, self) and identical((old self).in_slot(slot), some(result))

  @unlink(slot)
  slab = @take_out(slot)
  @count_held(slab.class(), -@options.slab_size)
  @count_use(slab.class(), -slab.used())
  @shrink_after_a_rush()
  slab
}

// From now on, the shelves can have this many slabs in all, with ids below `ids`, and take no
// memory to insert them.
pub fn Shelves.keep_room_for(edit self, slabs: Size, ids: Size) {
  proved require @is_valid()
  claim @changed_only_room(old self)

  @room_for = slabs
  @entries.reserve(slabs - @entries.size)
  @slots.reserve(ids - @slots.size)
}

// Lowers that number of slabs. The shelves never end up with more memory for it.
pub fn Shelves.keep_less_room(edit self, slabs: Size) {
  proved require @is_valid()
  claim @changed_only_room(old self)

  @room_for = slabs
  @shrink_after_a_rush()
}

// Hands back the room in `entries` that isn't needed, once that's most of it.
inline fn Shelves.shrink_after_a_rush(edit self) {
  claim identical(self, Shelves { ..old self, high_water: @high_water })

  needed = max(@entries.size, @room_for)
  if not @high_water.should_shrink(needed) { return }
  @entries.shrink_to_fit()
  @entries.reserve_exact(needed - @entries.size)
}

// Returns a slab from the emptiest group, if more than the permitted fraction of it is unused.
fn Shelf.sparsest(self, options: Options) -> Slot? {
  group = Int(@occupied.trailing_zeros())
  if group <= 8 - options.unused_eighths { @firsts[group] } else { none }
}

fn Shelf.empty_slabs(self) -> Int { Int(@firsts[0] != no_slot) + @more_empty }

inline fn group_of(slab: Slab) -> Group {
  claim result == group_for(slab)

  if slab.used() == 0 {
    0
  } else if slab.has_room() {
    u8(1 + slab.whole_eighths_used())
  } else {
    full
  }
}

fn Shelves.unused_in(self, class: Int) -> Int { @shelves[class].held - @used_by_class[class] }

fn Shelves.count_held(edit self, class: Class, change: Int) {
  @usage.held += change
  @shelves[class].held += change
}

inline fn Shelves.count_use(edit self, class: Class, change: Int) {
  @usage.used += change
  @used_by_class[class] += change
}

// Moves a slab to the front of the group that it now belongs in.
fn Shelves.refile(edit self, slot: Slot) {
  proved require @knows_each_slot() and @links_each_group()
  claim @links_each_group() and @relinked(slot, old self)
  claim @in_slot(slot) is some(slab) and @group_at(slot) == group_for(slab)
  claim if (old self).counts_empty_slabs() { @counts_empty_slabs() }

  @unlink(slot)
  edit entry = @entries[slot]
  (class, group) = (entry.slab.class(), group_of(entry.slab))
  entry.group = group
  if group == full { return }

  edit shelf = @shelves[class]
  next = replace(edit shelf.firsts[group], slot)
  proof group_bit(shelf.occupied, group)
  shelf.occupied |= 1 << group
  if next != no_slot and group == 0 { shelf.more_empty += 1 }

  @entries[slot].previous = no_slot
  @entries[slot].next = next
  @entries[slot].filed = @clock
  @clock = proof_only(Tick { count: @clock.count + 1 })
  if next != no_slot { @entries[next].previous = slot }
}

// Leaves the slab in no list, as a full one is.
inline fn Shelves.unlink(edit self, slot: Slot) {
  proved require @knows_each_slot() and @links_each_group()
  claim @links_each_group() and @relinked(slot, old self) and @group_at(slot) == full
  claim if (old self).counts_empty_slabs() { @counts_empty_slabs() }

  entry = @entries[slot]
  (class, group, previous, next) = (entry.slab.class(), entry.group, entry.previous, entry.next)
  if group == full { return }

  @entries[slot].group = full
  if (previous != no_slot or next != no_slot) and group == 0 { @shelves[class].more_empty -= 1 }
  if next != no_slot { @entries[next].previous = previous }
  if previous != no_slot {
    @entries[previous].next = next
  } else {
    edit shelf = @shelves[class]
    shelf.firsts[group] = next
    proof group_bit(shelf.occupied, group)
    if next == no_slot { shelf.occupied &= ~(1 << group) }
  }
}

// Removes a slab that's in no list, and moves the last entry into its slot.
fn Shelves.take_out(edit self, slot: Slot) -> Slab {
  proved require @knows_each_slot() and @links_each_group() and @group_at(slot) == full
  claim @knows_each_slot() and @links_each_group() and @closed_gap(slot, old self)
  claim identical((old self).in_slot(slot), some(result))
  claim if (old self).counts_empty_slabs() { @counts_empty_slabs() }
  claim @with_id(result.id) is none and @changed_only(result.id, old self)
  claim every class: Class {
    @held_in(class) == (old self).held_in(class) - held_by((old @entries)[slot], class)
      and @used_in(class) == (old self).used_in(class) - used_by((old @entries)[slot], class)
  }

  gone = @entries.swap_remove(slot)
  @slots[gone.slab.id] = no_slot
  if slot == @entries.size { return take gone.slab }

  moved = @entries[slot]
  (class, group, previous, next) = (moved.slab.class(), moved.group, moved.previous, moved.next)
  @slots[moved.slab.id] = slot
  if group != full {
    if next != no_slot { @entries[next].previous = slot }
    if previous != no_slot {
      @entries[previous].next = slot
    } else {
      @shelves[class].firsts[group] = slot
    }
  }

  take gone.slab
}

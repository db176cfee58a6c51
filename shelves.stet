// The slabs of one heap, filed by block size and by how full they are.
//
// Each class has a doubly linked list for each group, and a bit that says whether the list has any
// slabs. So finding the fullest group and refiling a slab both take constant time.
//
// Threads that free a heap's blocks take turns with the one that allocates them, and a cache line
// that one changes is slow for the next to load. So the padding keeps what changes with each call
// apart from the pointers that lead to it, which lets a call load all of those lines at once.
import ./limits { Options, Usage }
import ./size_class { Class }
import ./slab { Slab, SlabId }

// Where a slab is on one heap's shelves. It's reused once the slab has left.
pub type Slot = u32

const no_slot: Slot = 0xffff_ffff

// Group 0 has the empty slabs, and group g the ones that are up to, but not quite, g eighths full.
// Slabs with no room for a block are in a group of their own, which needs no list.
type Group = u8 where it <= 9

const full: Group = 9

// An entry takes two cache lines. The first only changes as the slab grows, and is all that a read
// or a write needs.
type Entry {
  slab: Slab,
  group: Group = full,
  previous: Slot = no_slot,
  next: Slot = no_slot,
  padding: [u8; 24] = [0; 24],
}

// The slabs of one class, in one cache line. Bit g of `occupied` is set if group g has any.
type Shelf {
  firsts: [Slot; 9] = [no_slot; 9],
  occupied: u16 = 0,
  held: Size = 0,
  padding: [u8; 16] = [0; 16],
}

pub type Shelves {
  pub readonly options: Options,
  entries: List<Entry?> = [],
  shelves: List<Shelf>,
  used_by_class: List<Size>,
  // By slab id.
  slots: List<Slot> = [],
  vacant: List<Slot> = [],
  padding: [u8; 24] = [0; 24],
  pub readonly usage: Usage = Usage {},
}

pub fn Shelves.new(options: Options) -> Shelves {
  shelves = List.filled(options.class_count(), Shelf {})
  Shelves { options, shelves, used_by_class: List.filled(shelves.size, 0) }
}

// Returns that slab's slot, if it's on these shelves.
pub inline fn Shelves.find(self, id: SlabId) -> Slot? {
  slot = try @slots.get(id)
  if slot == no_slot { none } else { slot }
}

pub inline fn Shelves.slab(self, slot: Slot) -> read Slab { @entry(slot).slab }

pub inline fn Shelves.read(self, slot: Slot, block: u32, at: Size, edit into: [u8]) {
  @entry(slot).slab.read(block, at, edit into)
}

pub inline fn Shelves.write(edit self, slot: Slot, block: u32, at: Size, bytes: [u8]) {
  @entry(slot).slab.write(block, at, bytes)
}

// Returns a slab from the fullest group that has room for a block of this class.
pub inline fn Shelves.fullest_with_room(self, class: Class) -> Slot? {
  shelf = @shelves[class]
  if shelf.occupied == 0 { none } else { shelf.firsts[shelf.occupied.bit_width() - 1] }
}

// Whether a thread's heap would be within its limits with this many fewer bytes in use.
pub inline fn Shelves.is_within_limits(self, after_freeing: Size = 0) -> Bool {
  usage = Usage { held: @usage.held, used: @usage.used - after_freeing }
  usage.is_within(@options.allowance, @options.unused_eighths)
}

// Returns the slab to give up next, or none if a thread's heap may keep them all.
//
// It comes from the class with the most unused space. The emptiest slab of all is often the only
// one of a class that's seldom used, and the next such allocation would just fetch it back.
pub fn Shelves.excess(self) -> Slot? {
  if @is_within_limits() { return none }

  var choice: Slot? = none, most_unused = 0
  for class, shelf in @shelves {
    unused = shelf.held - @used_by_class[class]
    if unused > most_unused and shelf.sparsest(@options) is some(slot) {
      (choice, most_unused) = (some(slot), unused)
    }
  }

  choice else panic("a heap that's over its fraction has a slab that's over it too")
}

// Like `excess`, for a class that has reached its bound. A thread may then keep only one slab's
// worth of that class unused, or the permitted fraction.
pub fn Shelves.excess_in_class(self, class: Class) -> Slot? {
  shelf = @shelves[class]
  usage = Usage { held: shelf.held, used: @used_by_class[class] }
  if usage.is_within(@options.slab_size, @options.unused_eighths) { return none }
  shelf.sparsest(@options) else panic("a class that's over its fraction has a slab that's over it")
}

pub fn Shelves.used_in_class(self, class: Class) -> Size { @used_by_class[class] }

// Takes a block from a slab that has room, and returns the slab's id and the block's number.
pub inline fn Shelves.allocate(edit self, slot: Slot) -> (SlabId, u32) {
  edit entry = @entry(slot)
  block = entry.slab.allocate()
  (id, class, block_size) = (entry.slab.id, entry.slab.class(), entry.slab.block_size)
  if group_of(entry.slab) != entry.group { @refile(slot) }
  @count_use(class, block_size)
  (id, block)
}

pub inline fn Shelves.free(edit self, slot: Slot, block: u32) {
  edit entry = @entry(slot)
  entry.slab.free(block)
  (class, block_size) = (entry.slab.class(), entry.slab.block_size)
  if group_of(entry.slab) != entry.group { @refile(slot) }
  @count_use(class, -Int(block_size))
}

pub fn Shelves.insert(edit self, take slab: Slab) -> Slot {
  @count_held(slab.class(), @options.slab_size)
  @count_use(slab.class(), slab.used())
  slot = @vacant.pop() else {
    @entries.push(none)
    Slot(@entries.size - 1)
  }

  @slots.grow_to(Int(slab.id) + 1, no_slot)
  @slots[slab.id] = slot
  @entries[slot] = Entry { slab }
  @refile(slot)
  slot
}

pub fn Shelves.remove(edit self, slot: Slot) -> Slab {
  @unlink(slot)
  entry = @entries[slot].take() else panic("the slot holds a slab")
  @vacant.push(slot)
  @slots[entry.slab.id] = no_slot
  @count_held(entry.slab.class(), -@options.slab_size)
  @count_use(entry.slab.class(), -entry.slab.used())
  take entry.slab
}

// Returns a slab from the emptiest group, if more than the permitted fraction of it is unused.
fn Shelf.sparsest(self, options: Options) -> Slot? {
  group = Int(@occupied.trailing_zeros())
  if group <= 8 - options.unused_eighths { @firsts[group] } else { none }
}

inline fn group_of(slab: Slab) -> Group {
  if slab.used() == 0 {
    0
  } else if slab.has_room() {
    u8(1 + slab.whole_eighths_used())
  } else {
    full
  }
}

inline fn Shelves.entry(self, slot: Slot) -> edit Entry {
  @entries[slot] else panic("the slot holds a slab")
}

fn Shelves.count_held(edit self, class: Class, change: Int) {
  @usage.held += change
  @shelves[class].held += change
}

inline fn Shelves.count_use(edit self, class: Class, change: Int) {
  @usage.used += change
  @used_by_class[class] += change
}

// Moves a slab to the front of the group that it now belongs in.
fn Shelves.refile(edit self, slot: Slot) {
  @unlink(slot)
  edit entry = @entry(slot)
  (class, group) = (entry.slab.class(), group_of(entry.slab))
  entry.group = group
  if group == full { return }

  edit shelf = @shelves[class]
  next = replace(edit shelf.firsts[group], slot)
  shelf.occupied |= 1 << group

  @entry(slot).previous = no_slot
  @entry(slot).next = next
  if next != no_slot { @entry(next).previous = slot }
}

inline fn Shelves.unlink(edit self, slot: Slot) {
  entry = @entry(slot)
  (class, group, previous, next) = (entry.slab.class(), entry.group, entry.previous, entry.next)
  if group == full { return }

  if next != no_slot { @entry(next).previous = previous }
  if previous != no_slot {
    @entry(previous).next = next
  } else {
    edit shelf = @shelves[class]
    shelf.firsts[group] = next
    if next == no_slot { shelf.occupied &= ~(1 << group) }
  }
}

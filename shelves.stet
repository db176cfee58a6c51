// The slabs of one heap, filed by block size and by how full they are.
//
// Each class has a doubly linked list for each group, and a bit that says whether the list has any
// slabs. So finding the fullest group and refiling a slab both take constant time.
import ./limits { Options, Usage }
import ./size_class { Class }
import ./slab { Slab, SlabId }

// Where a slab is on one heap's shelves. It's reused once the slab has left.
pub type Slot = u32

const no_slot: Slot = 0xffff_ffff

// Group 0 has the empty slabs, and group g the ones that are up to, but not quite, g eighths full.
// Slabs with no room for a block are in a group of their own.
type Group = u8 where it <= 9

const full: Group = 9

type Entry { slab: Slab, group: Group, previous: Slot = no_slot, next: Slot = no_slot }

// The slabs of one class. Bit g of `occupied` is set if group g has any.
type Shelf { firsts: [Slot; 10] = [no_slot; 10], occupied: u16 = 0, usage: Usage = Usage {} }

pub type Shelves {
  pub readonly options: Options,
  pub readonly usage: Usage = Usage {},
  entries: List<Entry?> = [],
  vacant: List<Slot> = [],
  shelves: List<Shelf>,
}

pub fn Shelves.new(options: Options) -> Shelves {
  Shelves { options, shelves: List.filled(options.class_count(), Shelf {}) }
}

// Whether that slab is still in that slot.
pub fn Shelves.has(self, slot: Slot, id: SlabId) -> Bool {
  @entries[slot] is some(entry) and entry.slab.id == id
}

pub fn Shelves.slab(self, slot: Slot) -> read Slab { @entry(slot).slab }

pub fn Shelves.read(self, slot: Slot, at: Size, edit into: [u8]) {
  @entry(slot).slab.read(at, edit into)
}

pub fn Shelves.write(edit self, slot: Slot, at: Size, bytes: [u8]) {
  @entry(slot).slab.write(at, bytes)
}

// Returns a slab from the fullest group that has room for a block of this class.
pub fn Shelves.fullest_with_room(self, class: Class) -> Slot? {
  shelf = @shelves[class]
  with_room = shelf.occupied & ((1 << full) - 1)
  if with_room == 0 { none } else { shelf.firsts[with_room.bit_width() - 1] }
}

// Whether a thread's heap would be within its limits with this many fewer bytes in use.
pub fn Shelves.is_within_limits(self, after_freeing: Size = 0) -> Bool {
  usage = Usage { held: @usage.held, used: @usage.used - after_freeing }
  usage.is_within(@options.allowance, @options.unused_eighths)
}

// Returns the slab to give up next, or none if a thread's heap may keep them all.
//
// It comes from the class with the most unused space. The emptiest slab of all is often the only
// one of a class that's seldom used, and the next such allocation would just fetch it back.
pub fn Shelves.excess(self) -> Slot? {
  if @is_within_limits() { return none }

  var choice: Slot? = none, most_unused = 0
  for shelf in @shelves {
    if shelf.usage.unused() > most_unused and shelf.sparsest(@options) is some(slot) {
      (choice, most_unused) = (some(slot), shelf.usage.unused())
    }
  }

  choice else panic("a heap that's over its fraction has a slab that's over it too")
}

// Like `excess`, for a class that has reached its bound. A thread may then keep only one slab's
// worth of that class unused, or the permitted fraction.
pub fn Shelves.excess_in_class(self, class: Class) -> Slot? {
  shelf = @shelves[class]
  if shelf.usage.is_within(@options.slab_size, @options.unused_eighths) { return none }
  shelf.sparsest(@options) else panic("a class that's over its fraction has a slab that's over it")
}

pub fn Shelves.used_in_class(self, class: Class) -> Size { @shelves[class].usage.used }

// Takes a block from a slab that has room, and returns the slab's id and the block's offset.
pub fn Shelves.allocate(edit self, slot: Slot) -> (SlabId, u32) {
  edit slab = @entry(slot).slab
  offset = slab.allocate()
  id = slab.id
  @count_use(slot, slab.block_size)
  (id, offset)
}

pub fn Shelves.free(edit self, slot: Slot, offset: u32) {
  edit slab = @entry(slot).slab
  slab.free(offset)
  @count_use(slot, -slab.block_size)
}

pub fn Shelves.insert(edit self, take slab: Slab) -> Slot {
  @count(slab.class, @options.slab_size, slab.used)
  slot = @vacant.pop() else {
    @entries.push(none)
    Slot(@entries.size - 1)
  }

  @entries[slot] = Entry { group: group_of(slab), slab }
  @link(slot)
  slot
}

pub fn Shelves.remove(edit self, slot: Slot) -> Slab {
  @unlink(slot)
  entry = @entries[slot].take() else panic("the slot holds a slab")
  @vacant.push(slot)
  @count(entry.slab.class, -@options.slab_size, -entry.slab.used)
  take entry.slab
}

// Returns a slab from the emptiest group, if more than the permitted fraction of it is unused.
fn Shelf.sparsest(self, options: Options) -> Slot? {
  group = Int(@occupied.trailing_zeros())
  if group <= 8 - options.unused_eighths { @firsts[group] } else { none }
}

fn group_of(slab: Slab) -> Group {
  if slab.used == 0 {
    0
  } else if slab.has_room() {
    u8(1 + slab.whole_eighths_used())
  } else {
    full
  }
}

fn Shelves.entry(self, slot: Slot) -> edit Entry {
  @entries[slot] else panic("the slot holds a slab")
}

fn Shelves.count(edit self, class: Class, held: Int, used: Int) {
  @usage.add(held, used)
  @shelves[class].usage.add(held, used)
}

// Records a change in a slab's use, and refiles it if that puts it in another group.
fn Shelves.count_use(edit self, slot: Slot, change: Int) {
  entry = @entry(slot)
  (class, before, after) = (entry.slab.class, entry.group, group_of(entry.slab))
  @count(class, 0, change)
  if after == before { return }
  @unlink(slot)
  @entry(slot).group = after
  @link(slot)
}

fn Shelves.link(edit self, slot: Slot) {
  entry = @entry(slot)
  (class, group) = (entry.slab.class, entry.group)
  edit shelf = @shelves[class]
  next = replace(edit shelf.firsts[group], slot)
  shelf.occupied |= 1 << group

  @entry(slot).previous = no_slot
  @entry(slot).next = next
  if next != no_slot { @entry(next).previous = slot }
}

fn Shelves.unlink(edit self, slot: Slot) {
  entry = @entry(slot)
  (class, group, previous, next) = (entry.slab.class, entry.group, entry.previous, entry.next)
  if next != no_slot { @entry(next).previous = previous }
  if previous != no_slot {
    @entry(previous).next = next
  } else {
    edit shelf = @shelves[class]
    shelf.firsts[group] = next
    if next == no_slot { shelf.occupied &= ~(1 << group) }
  }
}

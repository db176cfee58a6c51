// One heap's slabs of one class, filed by how full they are.
//
// Each group has a doubly linked list, and a bit that says whether the list has any slabs. So
// finding the fullest group and refiling a slab both take constant time.
import ./limits { Eighths, SlabSize, Usage }
import ./slab { Slab, SlabId }

// Where a slab is on one shelf. It's reused once the slab has left.
pub type Slot = u32

const no_slot: Slot = 0xffff_ffff

// Group 0 has the empty slabs, and group g the ones that are up to, but not quite, g eighths full.
// Slabs with no room for a block are in a group of their own, which needs no list.
type Group = u8 where it <= 9

const full: Group = 9

type Entry { group: Group, previous: Slot = no_slot, next: Slot = no_slot, slab: Slab }

pub type Shelf {
  pub readonly usage: Usage = Usage {},
  // Bit g is set if group g has any slabs.
  occupied: u16 = 0,
  firsts: [Slot; 9] = [no_slot; 9],
  entries: List<Entry?> = [],
  vacant: List<Slot> = [],
  slab_size: SlabSize,
}

pub fn Shelf.new(slab_size: SlabSize) -> Shelf { Shelf { slab_size } }

// Whether that slab is still in that slot.
pub inline fn Shelf.has(self, slot: Slot, id: SlabId) -> Bool {
  @entries[slot] is some(entry) and entry.slab.id == id
}

pub inline fn Shelf.slab(self, slot: Slot) -> read Slab { @entry(slot).slab }

pub inline fn Shelf.read(self, slot: Slot, block: u32, at: Size, edit into: [u8]) {
  @entry(slot).slab.read(block, at, edit into)
}

pub inline fn Shelf.write(edit self, slot: Slot, block: u32, at: Size, bytes: [u8]) {
  @entry(slot).slab.write(block, at, bytes)
}

// Returns a slab from the fullest group that has room for a block.
pub inline fn Shelf.fullest_with_room(self) -> Slot? {
  if @occupied == 0 { none } else { @firsts[@occupied.bit_width() - 1] }
}

// Returns a slab from the emptiest group, if more than the permitted fraction of it is unused.
pub fn Shelf.sparsest(self, unused_eighths: Eighths) -> Slot? {
  group = Int(@occupied.trailing_zeros())
  if group <= 8 - unused_eighths { @firsts[group] } else { none }
}

// Takes a block from a slab that has room, and returns the slab's id and the block's number.
pub inline fn Shelf.allocate(edit self, slot: Slot) -> (SlabId, u32) {
  edit entry = @entry(slot)
  block = entry.slab.allocate()
  (id, block_size, has_moved) = (entry.slab.id, entry.slab.block_size, entry.is_misfiled())
  @usage.used += block_size
  if has_moved { @refile(slot) }
  (id, block)
}

pub inline fn Shelf.free(edit self, slot: Slot, block: u32) {
  edit entry = @entry(slot)
  entry.slab.free(block)
  (block_size, has_moved) = (entry.slab.block_size, entry.is_misfiled())
  @usage.used -= block_size
  if has_moved { @refile(slot) }
}

pub fn Shelf.insert(edit self, take slab: Slab) -> Slot {
  @usage.add(@slab_size, slab.used)
  slot = @vacant.pop() else {
    @entries.push(none)
    Slot(@entries.size - 1)
  }

  @entries[slot] = Entry { group: full, slab }
  @refile(slot)
  slot
}

pub fn Shelf.remove(edit self, slot: Slot) -> Slab {
  @unlink(slot)
  entry = @entries[slot].take() else panic("the slot holds a slab")
  @vacant.push(slot)
  @usage.add(-@slab_size, -Int(entry.slab.used))
  take entry.slab
}

inline fn group_of(slab: Slab) -> Group {
  if slab.used == 0 {
    0
  } else if slab.has_room() {
    u8(1 + slab.whole_eighths_used())
  } else {
    full
  }
}

inline fn Entry.is_misfiled(self) -> Bool { group_of(@slab) != @group }

inline fn Shelf.entry(self, slot: Slot) -> edit Entry {
  @entries[slot] else panic("the slot holds a slab")
}

// Moves a slab to the front of the group that it now belongs in.
fn Shelf.refile(edit self, slot: Slot) {
  @unlink(slot)
  group = group_of(@entry(slot).slab)
  @entry(slot).group = group
  if group == full { return }

  next = replace(edit @firsts[group], slot)
  @occupied |= 1 << group
  edit entry = @entry(slot)
  (entry.previous, entry.next) = (no_slot, next)
  if next != no_slot { @entry(next).previous = slot }
}

inline fn Shelf.unlink(edit self, slot: Slot) {
  entry = @entry(slot)
  (group, previous, next) = (entry.group, entry.previous, entry.next)
  if group == full { return }

  if next != no_slot { @entry(next).previous = previous }
  if previous != no_slot {
    @entry(previous).next = next
  } else {
    @firsts[group] = next
    if next == no_slot { @occupied &= ~(1 << group) }
  }
}

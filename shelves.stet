// The slabs of one heap, on a shelf for each class.
import ./limits { Options, Usage }
import ./shelf { Shelf, Slot }
import ./size_class { Class }
import ./slab { Slab, SlabId }

pub type Shelves {
  pub readonly usage: Usage = Usage {},
  pub readonly options: Options,
  pub readonly shelves: List<Shelf>,
}

pub fn Shelves.new(options: Options) -> Shelves {
  shelves = List.filled_by(options.class_count(), _ => Shelf.new(options.slab_size))
  Shelves { options, shelves }
}

pub inline fn Shelves.write(
  edit self,
  class: Class,
  slot: Slot,
  block: u32,
  at: Size,
  bytes: [u8],
) {
  @shelves[class].write(slot, block, at, bytes)
}

// Whether a thread's heap would be within its limits with this many fewer bytes in use.
pub fn Shelves.is_within_limits(self, after_freeing: Size = 0) -> Bool {
  usage = Usage { held: @usage.held, used: @usage.used - after_freeing }
  usage.is_within(@options.allowance, @options.unused_eighths)
}

// Returns the slab to give up next, or none if a thread's heap may keep them all.
//
// It comes from the class with the most unused space. The emptiest slab of all is often the only
// one of a class that's seldom used, and the next such allocation would just fetch it back.
pub fn Shelves.excess(self) -> (Class, Slot)? {
  if @is_within_limits() { return none }

  var choice: (Class, Slot)? = none, most_unused = 0
  for class, shelf in @shelves {
    if shelf.usage.unused() > most_unused
        and shelf.sparsest(@options.unused_eighths) is some(slot) {
      (choice, most_unused) = (some((Class(class), slot)), shelf.usage.unused())
    }
  }

  choice else panic("a heap that's over its fraction has a slab that's over it too")
}

// Like `excess`, for a class that has reached its bound. A thread may then keep only one slab's
// worth of that class unused, or the permitted fraction.
pub fn Shelves.excess_in_class(self, class: Class) -> Slot? {
  shelf = @shelves[class]
  if shelf.usage.is_within(@options.slab_size, @options.unused_eighths) { return none }
  shelf.sparsest(@options.unused_eighths)
    else panic("a class that's over its fraction has a slab that's over it")
}

pub inline fn Shelves.allocate(edit self, class: Class, slot: Slot) -> (SlabId, u32) {
  @usage.used += @shelves[class].slab(slot).block_size
  @shelves[class].allocate(slot)
}

pub inline fn Shelves.free(edit self, class: Class, slot: Slot, block: u32) {
  @usage.used -= @shelves[class].slab(slot).block_size
  @shelves[class].free(slot, block)
}

pub fn Shelves.insert(edit self, take slab: Slab) -> Slot {
  @usage.add(@options.slab_size, slab.used)
  @shelves[slab.class()].insert(slab)
}

pub fn Shelves.remove(edit self, class: Class, slot: Slot) -> Slab {
  slab = @shelves[class].remove(slot)
  @usage.add(-@options.slab_size, -Int(slab.used))
  slab
}

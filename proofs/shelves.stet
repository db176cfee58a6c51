// What the shelves always keep true, and the lemmas about it.

part of shelves

spec data Tick { count: Int }

spec fn group_for(slab: Slab) -> Int {
  claim slab.has_room() == (result != full) and 0 <= result <= full

  if slab.has_room() { 1 + fullness(slab) } else { full }
}

// An entry's fields, for any slot. A slot that's past the end is in no list.

spec fn Shelves.group_at(self, slot: Int) -> Int {
  if @entries.get(slot) is some(entry) { Int(entry.group) } else { full }
}

spec fn Shelves.class_at(self, slot: Int) -> Int {
  if @entries.get(slot) is some(entry) { entry.slab.class() } else { 0 }
}

spec fn Shelves.previous_at(self, slot: Int) -> Int {
  if @entries.get(slot) is some(entry) { Int(entry.previous) } else { no_slot }
}

spec fn Shelves.next_at(self, slot: Int) -> Int {
  if @entries.get(slot) is some(entry) { Int(entry.next) } else { no_slot }
}

spec fn Shelves.filed_at(self, slot: Int) -> Int {
  if @entries.get(slot) is some(entry) { entry.filed.count } else { 0 }
}

spec fn Shelves.first(self, class: Int, group: Int) -> Int {
  if 0 <= class < @shelves.size and 0 <= group < full {
    Int(@shelves[class].firsts[group])
  } else {
    no_slot
  }
}

// Each slab is found by its id, and each id leads to its slab.
spec fn Shelves.knows_each_slot(self) -> Bool {
  @entries.size <= no_slot
    and @shelves.size == @options.class_count()
    and @used_by_class.size == @shelves.size
    and (every slot, entry in @entries {
      @slots.get(entry.slab.id) == slot
        and entry.slab.class() < @shelves.size
        and entry.slab.size() == @options.slab_size
    })
    and every id, slot in @slots {
      slot == no_slot or (@in_slot(slot) is some(slab) and slab.id == id)
    }
}

spec fn Shelves.links_each_group(self) -> Bool {
  (every slot in 0..@entries.size { @group_at(slot) == full or @is_linked(slot) })
    and (every shelf in @shelves { shelf.occupied < 1 << full })
    and every class in 0..@shelves.size {
      every group in 0..full { @starts_list(class, group) }
    }
}

// Its neighbors point back at it. The one before it was filed later, so no list is a ring.
spec fn Shelves.is_linked(self, slot: Int) -> Bool {
  (class, group) = (@class_at(slot), @group_at(slot))
  (previous, next) = (@previous_at(slot), @next_at(slot))
  @filed_at(slot) < @clock.count
    and (next == no_slot or (@is_in(next, class, group) and @previous_at(next) == slot))
    and if previous == no_slot {
      @first(class, group) == slot
    } else {
      @is_in(previous, class, group)
        and @next_at(previous) == slot
        and @filed_at(previous) > @filed_at(slot)
    }
}

spec fn Shelves.starts_list(self, class: Int, group: Int) -> Bool {
  first = @first(class, group)
  has_bit32(@shelves.get(class)?.occupied else 0, group) == (first != no_slot)
    and (first == no_slot or (@is_in(first, class, group) and @previous_at(first) == no_slot))
}

spec fn Shelves.is_in(self, slot: Int, class: Int, group: Int) -> Bool {
  @class_at(slot) == class and @group_at(slot) == group
}

// Every slab is in the group that it belongs in.
spec fn Shelves.files_each_slab(self) -> Bool {
  every entry in @entries { entry.group == group_for(entry.slab) }
}

spec fn Shelves.counts_each_slab(self) -> Bool {
  @usage.held == @shelves.sum(shelf => shelf.held)
    and @usage.used == @used_by_class.sum()
    and (every class, shelf in @shelves { shelf.held == @held_in(class) })
    and every class, used in @used_by_class { used == @used_in(class) }
}

spec fn Shelves.counts_empty_slabs(self) -> Bool {
  every class, shelf in @shelves {
    Int(shelf.firsts[0] != no_slot) + shelf.more_empty
      == @entries.sum(entry => filed_as_empty(entry, class))
  }
}

spec fn filed_as_empty(entry: Entry, class: Int) -> Int {
  Int(entry.slab.class() == class and entry.group == 0)
}

spec fn held_by(entry: Entry, class: Int) -> Int {
  if entry.slab.class() == class { entry.slab.size() } else { 0 }
}

spec fn used_by(entry: Entry, class: Int) -> Int {
  if entry.slab.class() == class { entry.slab.used() } else { 0 }
}

// Only the links have changed, and this slot's group.
spec fn Shelves.relinked(self, slot: Int, before: Shelves) -> Bool {
  identical(self, Shelves { ..before, entries: @entries, shelves: @shelves, clock: @clock })
    and @entries.size == before.entries.size
    and @gained(0, 0, 0, before)
    and @shelves.sum(shelf => shelf.held) == before.shelves.sum(shelf => shelf.held)
    and @shelves.size == before.shelves.size
    and (every class in 0..@shelves.size { @shelves[class].held == before.shelves[class].held })
    and every other in 0..@entries.size {
      identical(@in_slot(other), before.in_slot(other))
        and (other == slot or @group_at(other) == before.group_at(other))
    }
}

// The entry in this slot has gone, and the last has taken its place. No total has changed yet.
spec fn Shelves.closed_gap(self, slot: Int, before: Shelves) -> Bool {
  identical(self, Shelves { ..before, entries: @entries, shelves: @shelves, slots: @slots })
    and @entries.size == before.entries.size - 1
    and @shelves.sum(shelf => shelf.held) == before.shelves.sum(shelf => shelf.held)
    and @shelves.size == before.shelves.size
    and (every class in 0..@shelves.size { @shelves[class].held == before.shelves[class].held })
    and every now in 0..@entries.size {
      was = if now == slot { @entries.size } else { now }
      identical(@in_slot(now), before.in_slot(was)) and @group_at(now) == before.group_at(was)
    }
}

// Going backward from any slab in a list leads to the list's first.
proof fn list_has_a_first(shelves: Shelves, slot: Int) {
  require shelves.entries.size <= no_slot,
    shelves.links_each_group(),
    shelves.group_at(slot) != full
  claim shelves.first(shelves.class_at(slot), shelves.group_at(slot)) != no_slot
  decreases shelves.clock.count - shelves.filed_at(slot)

  if shelves.previous_at(slot) != no_slot { list_has_a_first(shelves, shelves.previous_at(slot)) }
}

pub proof fn classes_add_up(shelves: Shelves) {
  require shelves.is_valid()
  claim shelves.usage.held
    == range_list(0, shelves.options.class_count()).sum(class => shelves.held_in(class))
}

proof fn empty_slabs_are_counted(shelves: Shelves) {
  require shelves.is_valid()
  claim every class, shelf in shelves.shelves {
    Int(shelf.firsts[0] != no_slot) + shelf.more_empty == shelves.empty_in(class)
  }
}

proof fn empty_slab_is_listed(shelves: Shelves, class: Int) {
  require shelves.is_valid(), 0 <= class < shelves.shelves.size, shelves.empty_in(class) > 0
  claim shelves.is_in(shelves.first(class, 0), class, 0)

  prove shelves.starts_list(class, 0)
  prove every slot, entry in shelves.entries {
    if filed_as_empty(entry, class) == 1 { shelves.first(class, 0) != no_slot }
  } by {
    if entry.group != full { list_has_a_first(shelves, slot) }
  }
}

// A shelf offers only a sparse slab, and has one to offer if its class is over the fraction.
proof fn sparsest_is_sparse(shelves: Shelves, class: Int) {
  require shelves.is_valid(), 0 <= class < shelves.shelves.size

  spec shelf = shelves.shelves[class]
  spec eighths = shelves.options.unused_eighths
  claim if shelf.sparsest(shelves.options) is some(slot) {
    shelves.is_sparse(slot)
  } else {
    8 * (shelves.held_in(class) - shelves.used_in(class)) <= eighths * shelves.held_in(class)
  }

  spec group = shelf.occupied.trailing_zeros()
  if group <= 8 - eighths {
    prove shelves.starts_list(class, group)
    if shelves.in_slot(shelf.firsts[group]) is some(slab) { low_groups_are_sparse(slab, eighths) }
  } else {
    prove every slot, entry in shelves.entries {
      (8 - eighths) * held_by(entry, class) <= 8 * used_by(entry, class)
    } by {
      if entry.slab.class() == class {
        if entry.group != full {
          list_has_a_first(shelves, slot)
          prove shelves.starts_list(class, entry.group)
        }

        low_groups_are_sparse(entry.slab, eighths)
      }
    }

    fractions_add_up(shelves.entries, class, eighths)
  }
}

proof fn low_groups_are_sparse(slab: Slab, eighths: Eighths) {
  claim (group_for(slab) <= 8 - eighths) == (8 * slab.used() < (8 - eighths) * slab.size())
}

proof fn fractions_add_up(entries: [Entry], class: Int, eighths: Eighths) {
  require every entry in entries {
    (8 - eighths) * held_by(entry, class) <= 8 * used_by(entry, class)
  }

  claim (8 - eighths) * entries.sum(entry => held_by(entry, class))
    <= 8 * entries.sum(entry => used_by(entry, class))

  if not entries.is_empty() {
    fractions_add_up(entries[..entries.size - 1], class, eighths)
  }
}

proof fn group_bit(bits: u16, group: u8) {
  require group < full, bits < 1 << full
  claim bits | (u16(1) << group) < 1 << full, bits & ~(u16(1) << group) < 1 << full
  claim every k in 0..full {
    has_bit32(bits | (u16(1) << group), k) == (has_bit32(bits, k) or k == group)
  }

  claim every k in 0..full {
    has_bit32(bits & ~(u16(1) << group), k) == (has_bit32(bits, k) and k != group)
  }
}

proof fn highest_bit(bits: u16) {
  claim bits == 0 or has_bit32(bits, bits.bit_width() - 1)
  claim every k in 0..16 {
    if has_bit32(bits, k) { bits != 0 and k < bits.bit_width() }
  }
}

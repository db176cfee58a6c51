// Slabs of 512 bytes hold blocks of 16, 32, 48 and 64.
const small = Options { slab_size: 512 }

// Puts a slab with some live blocks on the shelves.
fn Shelves.stock(edit self, id: SlabId, class: Class, blocks: Int) -> Slot {
  var slab = Slab.new(id, class, @options.slab_size)
  for _ in 0..blocks { _ = slab.allocate() }
  @insert(slab)
}

fn Shelves.slot_of(self, id: SlabId) -> Slot { @find(id) else panic("the slab is here") }

test "the fullest slab with room is chosen, and an empty one comes last" {
  var shelves = Shelves.new(small)
  expect shelves.fullest_with_room(3) is none

  (empty, half, nearly_full, sparse) = (SlabId(0), SlabId(1), SlabId(2), SlabId(4))
  for (id, blocks) in [(empty, 0), (half, 4), (nearly_full, 7), (3, 8), (sparse, 1)] {
    _ = shelves.stock(id, 3, blocks)
  }

  for id in [nearly_full, half, sparse, empty] {
    expect shelves.fullest_with_room(3) == shelves.slot_of(id)
    expect shelves.remove(shelves.slot_of(id)).id == id
  }

  expect shelves.fullest_with_room(3) is none and shelves.fullest_with_room(2) is none
}

test "the slab to give up is the emptiest of the class with the most unused space" {
  var shelves = Shelves.new(Options { ..small, allowance: 1024 })
  _ = shelves.stock(0, 0, 1)
  _ = shelves.stock(1, 3, 4)
  expect shelves.excess() is none

  sparse = shelves.stock(2, 3, 2)
  expect shelves.excess() == sparse
}

test "a heap that's exactly at its fraction keeps its slabs" {
  var shelves = Shelves.new(Options { ..small, allowance: 0 })
  slot = shelves.stock(0, 3, 6)
  expect shelves.excess() is none and not shelves.is_within_limits(after_freeing: 64)

  shelves.free(slot, 0)
  expect shelves.excess() == slot
}

test "an empty slab comes from the class with the most, and a tie goes to the smallest" {
  var shelves = Shelves.new(small), classes = List<Class>()
  for id, class in [3, 1, 2, 2, 3, 2] { _ = shelves.stock(SlabId(id), class, 0) }
  _ = shelves.stock(6, 0, 1)
  while shelves.empty_slab() is some(slot) { classes.push(shelves.remove(slot).class()) }
  expect classes == [2, 2, 3, 1, 2, 3] and shelves.usage.held == 512
}

test "every slab is passed on, whether it's partly used, empty or full" {
  var shelves = Shelves.new(small), ids = List<SlabId>()
  for id, (class, blocks) in [(3, 8), (3, 0), (3, 4), (0, 1), (3, 4), (3, 7)] {
    _ = shelves.stock(SlabId(id), class, blocks)
  }

  while shelves.next_to_pass_on() is some(slot) { ids.push(shelves.remove(slot).id) }
  expect ids == [3, 5, 4, 2, 1, 0] and shelves.usage == Usage {}
}

// The model keeps each slab's live blocks in a plain list, and searches all of the slabs.
data ModelSlab { id: SlabId, class: Class, live: List<u32> = [] }

fn ModelSlab.used(self) -> Int { 16 * (@class + 1) * @live.size }

fn ModelSlab.has_room(self) -> Bool { @live.size < 512 / (16 * (@class + 1)) }

fn ModelSlab.rank(self) -> Int {
  if @live.is_empty() { -1 } else { @used() / 64 }
}

type SmallClass = Int where 1 <= it <= 3
type Count = Int where 1 <= it <= 12
type Step = insert(SmallClass) | remove(u8) | allocate(SmallClass, Count) | free(u8, Count)

test "the shelves agree with a plain list of slabs" (steps: List<Step>) {
  var shelves = Shelves.new(small), model = List<ModelSlab>()
  for number, step in steps {
    match step {
      :insert(class) => {
        id = SlabId(number)
        _ = shelves.stock(id, class, 0)
        model.push(ModelSlab { id, class })
      }
      :remove(pick) => if not model.is_empty() {
        gone = model.swap_remove(Int(pick) % model.size)
        slab = shelves.remove(shelves.slot_of(gone.id))
        expect slab.id == gone.id and slab.used() == gone.used()
        expect shelves.find(gone.id) is none
      }
      :allocate(class, count) => for _ in 0..count {
        best =
          model.filter(slab => slab.class == class and slab.has_room()).map(ModelSlab.rank).max()
        slot = shelves.fullest_with_room(class) else {
          expect best is none
          break
        }

        (id, block) = shelves.allocate(slot)
        edit chosen = model.first_where(slab => slab.id == id) else panic("an unknown slab")
        expect chosen.class == class and chosen.has_room() and best == chosen.rank()
        chosen.live.push(block)
      }
      :free(pick, count) => if not model.is_empty() {
        edit slab = model[Int(pick) % model.size]
        for _ in 0..count {
          shelves.free(shelves.slot_of(slab.id), slab.live.pop() else break)
        }
      }
    }

    expect shelves.usage == Usage { held: 512 * model.size, used: model.sum(ModelSlab.used) }
    expect shelves.empty_slab_count() == model.count(slab => slab.live.is_empty())
    expect model.all(slab => shelves.slab(shelves.slot_of(slab.id)).id == slab.id)
  }
}

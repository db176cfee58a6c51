import sim

test "a slab is full once no whole block fits" {
  var slab = Slab.new(0, size_class.of(48), 512)
  for n in 0..10 {
    expect slab.has_room()
    expect Int(slab.allocate()) == n
  }

  expect not slab.has_room() and slab.used() == 480
}

type Step = allocate | free(u8)

test "live blocks never overlap, and keep their bytes" (steps: List<Step>) {
  var slab = Slab.new(0, size_class.of(16), 128), live = List<(u32, u8)>()
  for number, step in steps {
    match step {
      :allocate => if live.size < 8 {
        block = slab.allocate()
        expect block < 8
        slab.write(block, 0, [u8.wrap(number); 16])
        live.push((block, u8.wrap(number)))
      }
      :free(pick) => if not live.is_empty() { slab.free(live.swap_remove(Int(pick) % live.size).0) }
    }

    expect slab.used() == 16 * live.size and slab.has_room() == (live.size < 8)
    for (block, mark) in live {
      var bytes = [u8(0); 16]
      slab.read(block, 0, edit bytes)
      expect bytes == [mark; 16]
    }
  }
}

test "reusing the gaps in a slab leaves the blocks between them alone" {
  size = each(16, 48, 160, 1024, 1280)
  var slab = Slab.new(0, size_class.of(size), 1 << 16)
  count = (1 << 16) / size
  for _ in 0..count { slab.write(slab.allocate(), 0, List.filled(size, 7)) }
  for block in 0..count {
    if block % 3 > 0 { slab.free(u32(block)) }
  }

  while slab.has_room() { expect slab.allocate() % 3 > 0 }
  var bytes = List.filled(size, u8(0))
  for block in 0..count by 3 {
    slab.read(u32(block), 0, edit bytes)
    expect bytes == List.filled(size, 7)
  }
}

// The claims limit the size of the bytes, but can't see their spare capacity.
test "a slab asks for its memory once, and for no more than its size" {
  (slab_size, size) =
    each((512, 16), (1 << 16, 16), (1 << 16, 48), (1 << 16, 5120), (1 << 16, 8192))
  var slab = Slab.new(0, size_class.of(size), slab_size)
  asked = sim.bytes_allocated(() => while slab.has_room() { _ = slab.allocate() })

  // The rest is the bitmap, counted each time that it doubles.
  expect slab_size <= asked <= slab_size + max(slab_size / 32, 32)
}

test "a slab is full once no whole block fits" {
  var slab = Slab.new(0, size_class.of(48), 512)
  for n in 0..10 {
    expect slab.has_room()
    expect Int(slab.allocate()) == n
  }

  expect not slab.has_room() and slab.used() == 480
}

type Step = allocate | free(u8)

test "live blocks never overlap, and keep their bytes" (steps: List<Step>) {
  var slab = Slab.new(0, size_class.of(16), 128), live = List<(u32, u8)>()
  for number, step in steps {
    match step {
      :allocate => if live.size < 8 {
        block = slab.allocate()
        expect block < 8
        slab.write(block, 0, [u8.wrap(number); 16])
        live.push((block, u8.wrap(number)))
      }
      :free(pick) => if not live.is_empty() { slab.free(live.swap_remove(Int(pick) % live.size).0) }
    }

    expect slab.used() == 16 * live.size and slab.has_room() == (live.size < 8)
    for (block, mark) in live {
      var bytes = [u8(0); 16]
      slab.read(block, 0, edit bytes)
      expect bytes == [mark; 16]
    }
  }
}

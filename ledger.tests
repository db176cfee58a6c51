fn Ledger.add_slabs_until_refused(edit self, class: Class) -> Int {
  var count = 0
  while @add_slab(class) { count += 1 }
  count
}

test "a class gets a slab for each thread, and more only as its peak rises" {
  var ledger = Ledger.new(3, Options { slab_size: 1024 })
  expect ledger.bound() == 0
  expect ledger.add_slabs_until_refused(0) == 3 and ledger.bound() == 3 * 1024

  ledger.record_use(0, 3 * 1024)
  expect ledger.add_slabs_until_refused(0) == 4 and ledger.bound() == 7 * 1024

  ledger.record_use(0, 16)
  ledger.remove_slab(0)
  expect ledger.add_slabs_until_refused(0) == 1
  expect ledger.add_slabs_until_refused(1) == 3 and ledger.bound() == 10 * 1024
}

test "slabs and large blocks share the cap, to the byte" {
  var ledger = Ledger.new(3, Options { slab_size: 1024, cap: 3071 })
  expect ledger.add_slabs_until_refused(0) == 2 and ledger.most_held == 2048
  expect ledger.shortfall(1023) == 0 and ledger.shortfall(1024) == 1
  expect ledger.add_large(1024) is none and ledger.add_large(1023) == 2048
  expect ledger.most_held == 3071

  ledger.remove_slab(0)
  ledger.remove_large(1023)
  expect ledger.add_slabs_until_refused(1) == 1 and ledger.most_held == 3071
}

test "the largest cap has room for the largest size" {
  var ledger = Ledger.new(1, Options { cap: Int.max_value() })
  expect ledger.add_large(1 << 56) == 0 and ledger.add_large(1 << 56) == 1 << 56
  expect ledger.add_slab(0)
  expect ledger.most_held == (1 << 57) + 65_536
}

test "a block that's withdrawn is taken out of the most held, and what came meanwhile isn't" {
  (earlier, most_held) = each((0, 1024), (500, 1024), (2000, 2000), (9000, 9000))
  var ledger = Ledger.new(1, Options { slab_size: 1024, cap: 10_000 })
  expect ledger.add_large(earlier) == 0
  ledger.remove_large(earlier)

  expect ledger.add_large(5000) == earlier and ledger.add_slab(0)
  ledger.withdraw_large(5000, earlier)
  expect ledger.large == 0 and ledger.most_held == most_held
}

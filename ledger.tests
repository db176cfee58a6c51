fn Ledger.add_slabs_until_refused(edit self, class: Class) -> Int {
  var count = 0
  while @add_slab(class) { count += 1 }
  count
}

test "a class gets a slab for each thread, and more only as its peak rises" {
  var ledger = Ledger.new(3, Options { slab_size: 1024 })
  expect ledger.bound() == 0
  expect ledger.add_slabs_until_refused(0) == 3 and ledger.bound() == 3 * 1024

  ledger.record_use(0, 3 * 1024)
  expect ledger.add_slabs_until_refused(0) == 4 and ledger.bound() == 7 * 1024

  ledger.record_use(0, 16)
  ledger.remove_slab(0)
  expect ledger.add_slabs_until_refused(0) == 1
  expect ledger.add_slabs_until_refused(1) == 3 and ledger.bound() == 10 * 1024
}

test "a report compares what's held with the bound" {
  report = Report {
    threads: [Usage { held: 2048, used: 1600 }, Usage {}],
    common: Usage { held: 1024, used: 16 },
    large: 500,
    peak_used: 3000,
    bound: 6548,
    calls: Calls { one_lock: 1990, more_locks: 10 },
  }

  expect "{report}" == """
                                held            used
    thread 0                   2,048           1,600
    thread 1                       0               0
    common                     1,024              16
    large blocks                 500             500
    total                      3,572           2,116
    bound, from peak           6,548           3,000
    within the bound
    1,990 of 2,000 calls took one lock
    """
  expect Report { ..report, bound: 3572 }.is_within_bound()
  expect "{Report { ..report, bound: 3571 }}".contains("OVER THE BOUND")
}

const empty = Report {
  threads: [Usage {}],
  common: Usage {},
  large: 0,
  peak_used: 0,
  bound: 0,
  calls: Calls {},
}

test "the block sizes are printed below the rest" {
  block_sizes: List<BlockSizeUsage> = [
    BlockSizeUsage { block_size: 48, held: 65_536, used: 0 },
    BlockSizeUsage { block_size: 1280, held: 131_072, used: 70_400 },
  ]

  expect "{Report { ..empty, block_sizes }}".strip_prefix("{empty}\n") == """
    block size                  held            used
    48                        65,536               0
    1,280                    131,072          70,400
    """
}

test "a cap's numbers are printed below the rest" {
  cap = CapReport { size: 1_000_000, refusals: 3, most_held: 999_424 }
  expect "{Report { ..empty, cap }}".strip_prefix("{empty}\n") == """
    cap                    1,000,000
    most ever held           999,424
    refusals                       3
    """
}

test "a report compares what's held with the bound" {
  report = Report {
    threads: [Usage { held: 2048, used: 1600 }, Usage {}],
    common: Usage { held: 1024, used: 16 },
    peak_used: 3000,
    bound: 6048,
  }

  expect "{report}" == """
                                held            used
    thread 0                   2,048           1,600
    thread 1                       0               0
    common                     1,024              16
    total                      3,072           1,616
    bound, from peak           6,048           3,000
    within the bound
    """
  expect Report { ..report, bound: 3072 }.is_within_bound()
  expect "{Report { ..report, bound: 3071 }}".contains("OVER THE BOUND")
}

// Every other test trusts these checks to notice.
import heaps { Calls, CapReport, Heaps, Usage }
import sim
import tasks

fn is_noticed(check: concurrent fn()) -> Bool {
  sim.allow_panics(1)
  tasks.isolated(check) catch tasks.StopReport(_) { return true }
  false
}

test "each limit is checked to the byte" {
  (used, bound, most_held, is_over) = each(
    (500, 1000, 1000, false),
    (499, 1000, 1000, true),
    (500, 999, 1000, true),
    (500, 1000, 999, true),
    (500, 1000, 1001, true),
  )

  report = Report {
    threads: [Usage { held: 800, used }, Usage { held: 100, used: 0 }],
    common: Usage { held: 60, used: 16 },
    large: 40,
    peak_used: 0,
    bound,
    calls: Calls {},
    cap: CapReport { size: 1000, refusals: 0, most_held },
  }

  options = Options { allowance: 100, unused_eighths: 3, cap: 1000 }
  expect is_noticed(() => check_limits_in(report, options)) == is_over
}

test "a change to one byte of a marked block shows" with Heaps = heaps.new(1) {
  var marked = allocate_marked(0, 16, 7)
  expect marked.is_intact()
  marked.block.write(each(0, 15), [8])
  expect not marked.is_intact()
}

// Has the runtime stop jobs at their CPU limits, wherever they happen to be. It logs each stop.
import heaps { Heaps, Options }
import tasks

// Runs a job that never ends by itself.
fn run_out(cpu: Duration, job: concurrent fn() fails heaps.NoSuchThread | heaps.OverCap) {
  tasks.isolated(limits: tasks.Limits { cpu: :total(cpu) }, job) catch tasks.StopReport(stop) {
    if stop.reason is :cpu { return }
  }

  panic("a job ended before its CPU time ran out")
}

// A refusal ends the script.
fn run_out_under_a_cap(size: Size) {
  with Heaps = heaps.new(1, Options { cap: 4 << 20 }) {
    for _ in 0..20 {
      run_out(50ms, () => loop { heaps.allocate(0, size).free() })
      if heaps.report().used() != 0 { panic("a stopped job kept a block") }
    }
  }
}

fn main() {
  for size in [1 << 20, 256] { run_out_under_a_cap(size) }
}

// A service with a cap on its memory, which turns away the job that doesn't fit and carries on.
import heaps { Block, Heaps, Options, OverCap }

// Returns a block for each sentence, or none if there isn't room for them all.
fn read_in(thread: Size, sentences: [Text]) -> List<Block>? {
  var job = List<Block>()
  for sentence in sentences {
    var block = heaps.allocate(thread, sentence.size) catch OverCap(refusal) {
      // This report still has the job in it, so it shows what filled the cap.
      Console.print("turned a job away: {refusal}\n{heaps.report()}")

      // A block that's only dropped would keep its room for good.
      for allocated in take job { allocated.free() }
      return none
    }

    block.write(0, sentence)
    job.push(block)
  }

  job
}

fn main() {
  with Heaps = heaps.new(1, Options { cap: 1 << 20 }) {
    for count in [100, 100_000, 100] {
      job = read_in(0, List.filled_by(count, number => "this is sentence {number}")) else continue
      Console.print("read in {job.size} sentences")
      for block in take job { block.free() }
    }
  }
}

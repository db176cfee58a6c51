// A translation service with four threads. Each reads in sentences and passes them to the next,
// which translates and frees them, apart from a few that it remembers. A different thread gets a
// rush each day, so heaps that couldn't share would each grow to their own worst day.
import cores
import heaps { Block, Heaps }

const threads = 4

// The first argument of each method is the thread whose desk it is.
type Desk { inbox: List<Block> = [], memory: List<Block> = [] }

fn Desk.deliver(edit self, _thread: Int, take job: List<Block>) { @inbox.append(job) }

fn Desk.collect(edit self, _thread: Int) -> List<Block> { replace(edit @inbox, []) }

fn Desk.remember(edit self, _thread: Int, take translation: Block) { @memory.push(translation) }

locked port Desks = Desk { deliver, collect, remember }

fn read_in(thread: Size, sentences: Size) {
  job = List.filled_by(sentences, number => {
    sentence = "sentence {number} is {"very ".repeat(20 + number % 30)}long"
    var block = heaps.allocate(thread, sentence.size)
    block.write(0, sentence)
    block
  })

  Desks.deliver((thread + 1) % threads, job)
}

fn translate(thread: Size) {
  var job = Desks.collect(thread)
  for edit block in job { block.write(0, block.contents().upper_ascii()) }
  for number, block in take job {
    if number % 97 == 0 { Desks.remember(thread, block) } else { block.free() }
  }
}

fn run_days(rush: Size) -> heaps.Report {
  with Heaps = heaps.new(threads), Desks = List.filled_by(threads, _ => Desk {}) {
    for day in 0..threads {
      cores.each(threads, thread => read_in(thread, if thread == day { rush } else { rush / 100 }))
      noon = heaps.report()
      (busiest, all) = (megabytes(noon.threads[day].held), megabytes(noon.held()))
      Console.print("thread {day}'s rush: it holds {busiest}, and all heaps together {all}")
      cores.each(threads, thread => translate(thread))
    }

    heaps.report()
  }
}

fn megabytes(bytes: Int) -> Text { "{(F64(bytes) / 1e6).to_fixed(1)} MB" }

fn main() { Console.print("\nAfter the last day:\n{run_days(500_000)}") }

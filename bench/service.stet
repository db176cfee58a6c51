// Times a translation service of four threads, which makes some 50 million allocations and frees.
//
// A job is read in by one thread, translated by the next and delivered by a third. The threads take
// turns to get a rush. An argument sets how many jobs there are from one rush to the next.
import cores
import heaps { Block, Heaps }
import io
import random { Rng }
import tasks

const threads = 4
const all_sentences = 7_200_000
const rush_size = 200_000
const max_waiting = 2
const max_remembered = 20_000 / threads
const longest = 40 * 1024

const changed = tasks.Notify.new()

// The number seeds a job's sizes, so the checksum doesn't depend on which thread gets it.
type Order { number: Int, is_rush: Bool }
type Job { blocks: List<Block>, is_rush: Bool }
type Task = deliver(Job) | translate(Job) | read_in(Order) | stop

// The jobs that are waiting for one thread.
type Desk { sentences: Deque<Job> = Deque(), translations: Deque<Job> = Deque() }

type Office {
  desks: List<Desk>,
  between_rushes: Size,
  jobs: Size,
  started: Size = 0,
  rushes: Size = 0,
  delivered: Size = 0,
  checksum: Int = 0,
}

// A thread only starts on a job when the next one has room for it. It may always deliver, so the
// ring can't jam.
fn Office.next_task(edit self, thread: Size) -> Task? {
  next = (thread + 1) % threads
  if @desks[thread].translations.pop_front() is some(job) {
    @delivered += 1
    changed.wake_all()
    return :deliver(job)
  }

  if @desks[next].translations.size < max_waiting
      and @desks[thread].sentences.pop_front() is some(job) {
    changed.wake_all()
    return :translate(job)
  }

  if @desks[next].sentences.size < max_waiting {
    is_rush_due = @rushes < @started / @between_rushes
    if is_rush_due and @rushes % threads == thread {
      @rushes += 1
      changed.wake_all()
      return :read_in(Order { number: @jobs + @rushes, is_rush: true })
    }

    if not is_rush_due and @started < @jobs {
      @started += 1
      return :read_in(Order { number: @started, is_rush: false })
    }
  }

  if @delivered == @jobs + @jobs / @between_rushes { :stop } else { none }
}

fn Office.pass_sentences(edit self, from: Size, take job: Job) {
  @desks[(from + 1) % threads].sentences.push_back(job)
  changed.wake_all()
}

fn Office.pass_translations(edit self, from: Size, take job: Job) {
  @desks[(from + 1) % threads].translations.push_back(job)
  changed.wake_all()
}

fn Office.add_to_checksum(edit self, sum: Int) -> Int {
  @checksum += sum
  @checksum
}

locked port Desks = Office { next_task, pass_sentences, pass_translations, add_to_checksum }

type Worker {
  thread: Size,
  rng: Rng,
  buffer: List<u8> = List.filled(longest, 0),
  remembered: List<Block> = [],
  checksum: Int = 0,
}

fn Worker.read_in(edit self, order: Order) -> Job {
  var input = random.stream(1, order.number)
  count = if order.is_rush { rush_size } else { input.between(450, 550) }
  blocks = List.filled_by(count, number => {
    is_long = input.below(1000) == 0
    size = if is_long { input.between(1024, 32 * 1024) } else { input.between(20, 500) }
    @buffer[0] = u8.wrap(number)
    var block = heaps.allocate(@thread, size)
    block.write(0, @buffer[..size])
    block
  })

  Job { blocks, is_rush: order.is_rush }
}

fn Worker.translate(edit self, take job: Job) -> Job {
  var blocks = List<Block>()
  blocks.reserve(job.blocks.size)
  for sentence in take job.blocks {
    sentence.read(0, edit @buffer[..sentence.size])
    scratch = heaps.allocate(@thread, @rng.between(20, 500))
    if @rng.below(2) == 0 { heaps.allocate(@thread, @rng.between(20, 500)).free() }
    scratch.free()

    size = sentence.size + sentence.size / 8 + 1
    @buffer[size - 1] = @buffer[0]
    var translation = heaps.allocate(@thread, size)
    translation.write(0, @buffer[..size])
    sentence.free()
    blocks.push(translation)
  }

  Job { blocks, is_rush: job.is_rush }
}

fn Worker.deliver(edit self, take job: Job) {
  if job.is_rush { @rng.shuffle(edit job.blocks) }
  for translation in take job.blocks {
    translation.read(0, edit @buffer[..translation.size])
    @checksum += translation.size + Int(@buffer[0]) + Int(@buffer[translation.size - 1])
    if @rng.below(100) > 0 {
      translation.free()
    } else if @remembered.size < max_remembered {
      @remembered.push(translation)
    } else {
      at = @rng.below(max_remembered)
      replace(edit @remembered[at], translation).free()
    }
  }

  if job.is_rush and not heaps.report().is_within_bound() { panic("the total is over its bound") }
}

fn work(thread: Size) {
  var worker = Worker { thread, rng: random.stream(2, thread) }
  while changed.wait_for_item(() => Desks.next_task(thread)) is :ok(task) {
    match take task {
      :read_in(order) => Desks.pass_sentences(thread, worker.read_in(order))
      :translate(job) => Desks.pass_translations(thread, worker.translate(job))
      :deliver(job) => worker.deliver(job)
      :stop => break
    }
  }

  for block in take worker.remembered { block.free() }
  _ = Desks.add_to_checksum(worker.checksum)
}

fn main() {
  between_rushes = if Env.args() is [jobs] { jobs.to_int() else panic("not a number") } else { 200 }
  jobs = between_rushes * (all_sentences / (500 * between_rushes + rush_size))
  desks = List.filled_by(threads, _ => Desk {})
  with Heaps = heaps.new(threads), Desks = Office { desks, between_rushes, jobs } {
    start = Clock.monotonic()
    cores.each(threads, thread => work(thread))
    io.print_error("{heaps.report()}\nin {Clock.monotonic() - start}")
    Console.print("checksum {Desks.add_to_checksum(0)}")
  }
}

// What the tests and the scripts share. It isn't a .tests file, since a script can't import one.
import heaps { AutoBlock, Block, Options, Report }

pub fn allocate_many(thread: Size, size: Size, count: Size) -> List<Block> {
  List.filled_by(count, _ => heaps.allocate(thread, size))
}

// A Block or an AutoBlock.
pub trait AnyBlock {
  read_start(self, edit into: [u8])
  write_start(edit self, bytes: [u8])
  give_back(take self)
}

pub Block is AnyBlock {
  fn read_start(self, edit into: [u8]) { @read(0, edit into) }
  fn write_start(edit self, bytes: [u8]) { @write(0, bytes) }
  fn give_back(take self) { @free() }
}

pub AutoBlock is AnyBlock {
  fn read_start(self, edit into: [u8]) { @read(0, edit into) }
  fn write_start(edit self, bytes: [u8]) { @write(0, bytes) }
  fn give_back(take self) { @free() }
}

// A block whose first `length` bytes were all set to `mark`, so that a change to any would show.
pub data Marked<B: Owned + AnyBlock> { block: B, mark: u8, length: Size }

pub fn Marked.new(take block: B, mark: u8, length: Size) -> Marked<B> {
  var marked = Marked { block, mark, length }
  marked.mark_again(mark)
  marked
}

pub fn allocate_marked(thread: Size, size: Size, mark: u8) -> Marked<Block> {
  Marked.new(heaps.allocate(thread, size), mark, length: size)
}

pub fn allocate_auto_marked(thread: Size, size: Size, mark: u8) -> Marked<AutoBlock> {
  Marked.new(heaps.allocate_auto(thread, size), mark, length: size)
}

pub fn Marked.mark_again(edit self, mark: u8) {
  @mark = mark
  @block.write_start(List.filled(@length, mark))
}

pub fn Marked.is_intact(self) -> Bool {
  var bytes = List.filled(@length, ~@mark)
  @block.read_start(edit bytes)
  bytes.all(byte => byte == @mark)
}

pub fn Marked.free(take self) { (take @block).give_back() }

pub fn Marked.check_and_free(take self) {
  if not @is_intact() { panic("a block lost its bytes") }
  @free()
}

// Gives each block a mark of its own.
pub fn mark_each(take blocks: List<Block>) -> List<Marked<Block>> {
  var all = List<Marked<Block>>()
  for n, block in take blocks {
    size = block.size
    all.push(Marked.new(block, u8(1 + n), length: size))
  }

  all
}

pub fn check_and_free_each(take all: List<Marked<Block>>) {
  for marked in take all { marked.check_and_free() }
}

// Where threads and jobs leave blocks for each other. Each test makes a locked port of it. `Any`
// says that it drops no item, which a locked type may not do to an AutoBlock.
pub type Pile<T: Owned + Any> { items: List<T> = [] }

pub fn Pile.new() -> Pile<T> { Pile {} }

pub fn Pile.put(edit self, take item: T) { @items.push(item) }

pub fn Pile.pick(edit self, at: Size) -> T { @items.swap_remove(at) }

pub fn Pile.pick_newest(edit self) -> T? { @items.pop() }

pub fn Pile.pick_oldest(edit self) -> T? {
  if @items.is_empty() { none } else { @items.remove(0) }
}

// With a list of piles, a port's first argument says which one.
pub fn Pile.put_on(edit self, _pile: Int, take item: T) { @put(item) }

// Any choice will do, since it wraps around.
pub fn Pile.pick_from(edit self, _pile: Int, choice: Size) -> T? {
  if @items.is_empty() { none } else { @pick(choice % @items.size) }
}

pub fn check_limits(options: Options) { check_limits_in(heaps.report(), options) }

// This does its own arithmetic, so that a slip in the package's can't hide.
pub fn check_limits_in(report: Report, options: Options) {
  held = report.threads.sum(heap => heap.held) + report.common.held + report.large
  if held > report.bound { panic("the total is over its bound") }
  if options.cap is some(cap)
      and not (report.cap?.most_held is some(most) and held <= most <= cap) {
    panic("the total is over its cap, or over the most ever held")
  }

  for heap in report.threads {
    unused = heap.held - heap.used
    if unused > options.allowance and 8 * unused > options.unused_eighths * heap.held {
      panic("a thread is over its limits")
    }
  }
}

pub fn check_nothing_is_used() {
  report = heaps.report()
  if report.used() != 0 or report.common.held != 0 { panic("a free was lost") }
}

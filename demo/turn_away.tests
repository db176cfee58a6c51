import system { FakeStdout }

test "a job that's turned away halfway keeps none of the room" with Console = FakeStdout.new() {
  with Heaps = heaps.new(1, Options { slab_size: 128, cap: 256 }) {
    expect read_in(0, List.filled(17, "hello")) is none and heaps.report().used() == 0
    expect read_in(0, List.filled(16, "hello")) is not none
  }
}

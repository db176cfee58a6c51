fn rounded(size: Size) -> Int { block_size(of(size)) }

test rounded {
  0           => 16
  16          => 16
  17          => 32
  128         => 128
  129         => 160
  256         => 256
  257         => 320
  5000        => 5120
  8192        => 8192
  134_217_728 => max_block_size
}

test "each class takes the sizes just above the class before it" {
  for class in 1..88 {
    expect of(block_size(class - 1) + 1) == class and of(block_size(class)) == class
  }
}

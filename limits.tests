fn is_within_100_or_a_quarter(held: Size, used: Size) -> Bool {
  Usage { held, used }.is_within(100, 2)
}

test is_within_100_or_a_quarter {
  0, 0      => true
  100, 0    => true
  101, 0    => false
  200, 100  => true
  200, 99   => false
  1000, 750 => true
  1000, 749 => false
}

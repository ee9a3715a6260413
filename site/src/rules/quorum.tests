test read_quorum {
  ""        => 0
  " \u{a0}" => 0
  "0"       => 0
  "0,0"     => 0
  "0.1"     => 1
  "5"       => 50
  " 5.0 "   => 50
  "7.5"     => 75
  "7,5"     => 75
  "19.9"    => 199
  "20"      => 200
  "20,0"    => 200
}

expect read_quorum(each("7.55", "20.1", "-1", "5%", "five")) is none

expect read_quorum(each("21", "+5", "7.50", "5.", ".5", "7,.5", "7. 5", "7.x", "1 0", "1e1"))
  is none

expect read_quorum(each("922337203685477581", "9".repeat(30), "5é", "٥")) is none

test describe {
  50, 10_000  => "5% is 500 votes"
  75, 10_001  => "7.5% is 751 votes"
  200, 10_000 => "20% is 2’000 votes"
  1, 3        => "0.1% is 1 vote"
}

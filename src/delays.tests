import clock { FakeRandom }

test "waits begin short, grow to at most a second, and vary" with Random = FakeRandom.new() {
  var backoff = Backoff.new(), waits = List<Int>()
  for _ in 0..50 { waits.push(backoff.next_ms()) }
  expect 25 <= waits[0] <= 50 and 50 <= waits[1] <= 100
  expect waits[5..].all(ms => 500 <= ms <= 1000) and Set.of(waits[5..]).size > 20
}

// An exchange that begins at the server's `start`, with a player whose clock is `ahead`.
fn exchange(start: Int, ahead: Int, down: Int, up: Int) -> Exchange {
  heard = start + down + ahead
  Exchange { replied: start, heard, reported: heard + 200, received: start + down + 200 + up }
}

test "the quickest datagram in each direction decides" {
  offset = ClockOffset(exchange(1000, 50_000, down: 10, up: 400))
    .refined(exchange(2000, 50_000, down: 300, up: 10))
    .refined(exchange(3000, 50_000, down: 90, up: 700))
  expect (offset.to_player(9000) - 59_000).abs() <= 1
  expect (offset.to_server(59_000) - 9000).abs() <= 1
}

test "a clock that is set is followed at once" {
  ahead = each(0, 90_000)
  offset = ClockOffset(exchange(1000, 50_000, 10, 10)).refined(exchange(2000, ahead, 10, 10))
  expect offset.to_player(9000) == 9000 + ahead
}

test "a clock that is set back between a reply and the next report is followed too" {
  split = Exchange { replied: 2000, heard: 52_010, reported: 2210, received: 2220 }
  offset = ClockOffset(exchange(1000, 50_000, 10, 10)).refined(split)
  expect offset.to_player(9000) == 8990
}

test "a clock that drifts is followed for hours" {
  drift_per_second = each(-1, 1)
  var offset = ClockOffset(exchange(0, 50_000, 10, 10))
  for second in 1..10_000 {
    ahead = 50_000 + second * drift_per_second
    offset =
      offset.refined(exchange(second * 1000, ahead, 10 + second % 7 * 20, 10 + second % 5 * 30))
    expect (offset.to_player(0) - ahead).abs() <= 10
  }
}

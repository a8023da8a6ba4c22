// Works out how far the server's clock is ahead of a player's. All readings are in milliseconds.
//
// No datagram arrives before it was sent. So each of the server's replies puts a floor under the
// offset, and each of the player's reports puts a ceiling on it. The quickest of each give the
// tightest bounds, and a slow datagram does no harm.

pub type Reading = Int where 0 <= it <= 1 << 50

// A reply, and a report that followed it. The first and the last are by the server's clock.
pub data Exchange { replied: Reading, heard: Reading, reported: Reading, received: Reading }

pub type ClockOffset { pub readonly low: Int, pub readonly high: Int, updated: Reading }
  claim @low <= @high

// Clocks are taken to drift apart by at most a millisecond each second.
fn max_drift(elapsed: Int) -> Int { elapsed.abs().ceil_div(1000) }

pub fn ClockOffset.new(exchange: Exchange) -> ClockOffset {
  high = exchange.received - exchange.reported
  low = exchange.replied - exchange.heard

  // If the player's clock was set between the two, only the later says anything about it now.
  was_set = low > high or exchange.reported < exchange.heard
  ClockOffset { low: if was_set { high } else { low }, high, updated: exchange.received }
}

// Says that the four events happened in order, if the clocks differ by `offset`.
spec fn is_possible(exchange: Exchange, offset: Int) -> Bool {
  exchange.replied <= exchange.heard + offset <= exchange.reported + offset <= exchange.received
}

pub fn ClockOffset.refined(self, exchange: Exchange) -> ClockOffset {
  // The true offset stays inside the bounds, which are no further apart than the round trip.
  claim every offset: Int {
    if @low <= offset <= @high and is_possible(exchange, offset) {
      result.low <= offset <= result.high
        and result.high - result.low
          <= (exchange.received - exchange.replied) - (exchange.reported - exchange.heard)
    }
  }

  fresh = ClockOffset(exchange)
  drift = max_drift(exchange.received - @updated)
  low = max(@low - drift, fresh.low)
  high = min(@high + drift, fresh.high)

  // If they disagree, the player's clock has been set, and what we knew is useless.
  if low > high { fresh } else { ClockOffset { low, high, updated: exchange.received } }
}

pub fn ClockOffset.round_trip(self) -> Int { @high - @low }

fn ClockOffset.estimate(self) -> Int { @low + (@high - @low) / 2 }

pub fn ClockOffset.to_server(self, player_time: Int) -> Int { player_time + @estimate() }

pub fn ClockOffset.to_player(self, server_time: Int) -> Int { server_time - @estimate() }

// Codes that nobody can guess. A token is random. The others are derived from a key that lasts as
// long as the process, so a request that arrives twice gets the same, with nothing to remember.
import addr { Endpoint }
import codec
import sha256

pub type Secrets { key: List<u8> }

// What a request to join is given.
pub data Ticket {
  join_id: Text,  // by which a repeat finds its seat
  party: Text,    // a code, if it opens a party
  token: Text,    // if it takes a new seat, where nothing sent from an earlier one may count
}

pub fn Secrets.random() -> Secrets { Secrets { key: Random.bytes(32) } }

fn Secrets.code(self, purpose: Str, sender: Endpoint, request: [u8]) -> Text {
  claim result.size == 32

  codec.hex(sha256.hmac_bytes(@key, concat(["{purpose} {sender} ", request]))[..16])
}

pub fn Secrets.ticket(self, sender: Endpoint, request: [u8]) -> Ticket {
  Ticket {
    join_id: @code("join", sender, request),
    party: @code("party", sender, request),
    token: codec.hex(Random.bytes(16)),
  }
}

// It's half as long as a token, so that the reply that offers it is smaller than a request.
pub fn Secrets.cookie(self, sender: Endpoint) -> Text {
  claim result.size == 16

  @code("cookie", sender, []).first_bytes(16)
}

pub fn Secrets.is_cookie(self, sender: Endpoint, given: Str) -> Bool {
  claim result == (given == @cookie(sender))

  is_same(given, @cookie(sender))
}

pub fn is_same(given: Str, secret: Str) -> Bool {
  claim result == (given == secret)

  sha256.constant_time_eq(given, secret)
}

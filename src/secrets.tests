const ann = Endpoint { address: :v4(0x7f00_0001), port: 9000 }

// These were worked out by Python's hmac, from "cookie 127.0.0.1:9000 " and the like.
test "each code is an HMAC of its purpose, its sender and its request" {
  secrets = Secrets { key: copy "k".repeat(32).bytes }
  expect secrets.cookie(ann) == "5e5e02e66847c649"
  expect secrets.ticket(ann, "join").join_id == "9f9e24d5c97b11aa397cbb39e4a52563"
  expect secrets.ticket(ann, "join").party == "f601e50a2b7685af36511028fe51eab6"
}

test "each ticket has a new token of 128 bits" {
  secrets = Secrets.random()
  tokens = List.filled_by(100, _ => secrets.ticket(ann, "join").token)
  expect Set.of(tokens).size == 100 and tokens.all(token => token.size == 32)
}

test "no other sender, and no other run of the server, gets the same codes" (
  a: Endpoint,
  b: Endpoint,
) {
  secrets = Secrets.random()
  for other in [b, Endpoint { ..a, port: b.port }, Endpoint { ..a, address: b.address }] {
    expect secrets.is_cookie(other, secrets.cookie(a)) == (other == a)
    expect (secrets.ticket(other, "join").join_id == secrets.ticket(a, "join").join_id)
      == (other == a)
  }

  expect not Secrets.random().is_cookie(a, secrets.cookie(a))
}

test "a cookie that's nearly right is refused" {
  secrets = Secrets.random()
  cookie = secrets.cookie(ann)
  at = each(0..16)
  for given in [cookie[..at], "{cookie[..at]}x{cookie[at + 1..]}", "{cookie}0"] {
    expect not secrets.is_cookie(ann, given)
  }
}

import json { Number, Sample, Tree }

with Shared = state.new()

const sender = Endpoint { address: :v4(1), port: 9000 }

fn retry_from(secrets: Secrets) -> Text {
  "\{\"type\":\"retry\",\"cookie\":\"{secrets.cookie(sender)}\"}"
}

// Drawing a Request covers every type, including any that's added later.
test "any request is offered its cookie and then answered, whatever its fields hold" (
  request: Request,
  seq: Int,
  junk: Sample,
) {
  secrets = Secrets.random()
  good = json.parse(json.encode(request))
  for field in good.root().entries() {
    if field.name is "type" | "seq" { continue }
    var spoiled = good.tree()
    _ = spoiled.put(field.name, junk.tree())
    _ = spoiled.put("seq", json.from_int(seq))
    _ = spoiled.put("cookie", json.from_text(""))
    expect answer(secrets, sender, spoiled.json()) == retry_from(secrets)

    _ = spoiled.put("cookie", json.from_text(secrets.cookie(sender)))
    reply = answer(secrets, sender, spoiled.json()) else panic("no reply")
    expect reply != retry_from(secrets)
    expect (json.decode<Reply>(reply) is :invalid(_))
      == (json.find_read_error<Request>(spoiled.json()) is not none)
  }
}

test "a bad request needs a request's type, a text cookie and a number seq to be offered a cookie" {
  kind = each(`"join"`, `"report"`, `"retry"`, `"dance"`, `{"join":[]}`, "0", "null", "")
  cookie = each(`""`, `"0123456789abcdef"`, "0", "null", "")
  seq = each("1", "0", "-1.5", "1e999", `"1"`, `"NaN"`, "null", "")
  var datagram = `{"name":"","length":600000`
  for (name, value) in [("type", kind), ("cookie", cookie), ("seq", seq)] {
    if value != "" { datagram.add(",\"{name}\":{value}") }
  }

  is_request = kind is `"join"` | `"report"`
    and cookie.starts_with(`"`)
    and seq is "1" | "0" | "-1.5" | "1e999"

  secrets = Secrets.random()
  expect answer(secrets, sender, datagram + "}")
    == if is_request { retry_from(secrets) } else { none }
}

test "a request whose only fault is its cookie is offered one" {
  secrets = Secrets.random()
  cookie = each("", `,"cookie":null`, `,"cookie":""`)
  expect answer(secrets, sender, `{"type":"join","seq":1,"name":"Ann","length":1` + cookie + "}")
    == retry_from(secrets)
}

test "a request as large as a retry gets one, and a smaller one doesn't" {
  secrets = Secrets.random()
  retry = retry_from(secrets)
  bare = `{"type":"join","cookie":"","seq":1}`
  expect answer(secrets, sender, bare.pad_end(retry.size)) == retry
  expect answer(secrets, sender, bare.pad_end(retry.size - 1)) is none
}

test "no reply is offered a cookie, even if it has a cookie and a seq" (reply: Reply) {
  secrets = Secrets.random()
  expect answer(secrets, sender, json.encode(reply)) is none

  var disguised = json.parse(json.encode(reply)).tree()
  _ = disguised.put("cookie", json.from_text(""))
  _ = disguised.put("seq", json.from_int(1))
  expect answer(secrets, sender, disguised.json()) is none
}

fn is_answered(secrets: Secrets, from: Endpoint) -> Bool {
  request = `{"type":"play","party":"","token":"","seq":1,"cookie":"` + secrets.cookie(from) + `"}`
  answer(secrets, from, request) is not none
}

test "a household gets 2,000 requests a second, and forged ones don't use them up" {
  secrets = Secrets.random()
  (home, same_home, next_door) = each(
    (addr.Addr.v4(1), addr.Addr.v6(0, 0xffff_0000_0001), addr.Addr.v4(2)),
    (:v6(7, 1), :v6(7, 2), :v6(8, 1)),
  )
  from = Endpoint { address: home, port: 1 }
  for _ in 0..10 {
    _ = answer(secrets, from, `{"type":"play","party":"","token":"","seq":1}`)
  }

  for _ in 0..2000 { expect is_answered(secrets, from) }

  expect not is_answered(secrets, Endpoint { address: same_home, port: 2 })
  expect is_answered(secrets, Endpoint { address: next_door, port: 1 })
  _ = tasks.sleep(1s)
  expect is_answered(secrets, from)
}

// `fields` is the inside of a JSON object.
fn ask(secrets: Secrets, fields: Str) -> Reply {
  datagram = "\{\"cookie\":\"{secrets.cookie(sender)}\",{fields}}"
  json.decode<Reply>(answer(secrets, sender, datagram) else panic("no reply"))
}

fn fields_from(seat: wire.Welcome, seq: Int, fields: Str) -> Text {
  "\"party\":\"{seat.party}\",\"token\":\"{seat.token}\",\"seq\":{seq},{fields}"
}

type Traffic = comes_or_goes | skips | is_repeated(which: u8)
type Visits = List<Traffic> where it.size <= 200  // Ann's silence stays under two minutes.

// Bob's join is the same each time, so a new one can't be told from one that's repeated.
test "whatever the network repeats, each skip counts once, and a viewer can come back and stay" (
  visits: Visits,
) {
  secrets = Secrets.random()
  :welcome(ann) =
    ask(secrets, `"type":"join","seq":1,"name":"Ann","length":600000`) else panic("Ann is refused")
  join = `"type":"join","seq":1,"name":"Bob","length":600000,"party":` + json.quote(ann.party)
  var bob: wire.Welcome? = none, sent = List<Text>(), skips = 0
  for i, traffic in visits {
    if traffic is :is_repeated(which) {
      if not sent.is_empty() { _ = ask(secrets, sent[Int(which) % sent.size]) }
      continue
    }

    fields = match bob {
      none => join
      some(seat) if traffic is :skips =>
        fields_from(seat, i + 1, `"type":"skip","by":1,"seen":` + "{now()}")
      some(seat) => fields_from(seat, i + 1, `"type":"leave"`)
    }

    sent.push(fields)
    match ask(secrets, fields) {
      :welcome(seat) => bob = seat
      :done(_) if traffic is :skips => skips += 1
      :done(_) => {
        bob = none
        _ = tasks.sleep(1s)  // His skips would otherwise overtake those from his next seat.
      }
      else => panic("Bob is refused")
    }
  }

  report = `"type":"report","clock":0,"position":0,"speed":0,"buffered":0,"stamp":0,"heard_at":0`
  expect ask(secrets, fields_from(ann, 1, report)) is :status(status) and status.moment == skips
}

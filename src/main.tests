// These tests run the real main on a simulated network and clock, and speak JSON as a player would.
import json
import tasks
import server/scenarios { checkpoint, send_sigterm, udp_connect_to, wait, write_bytes }
import ./wire

with scenarios

fn with_server(scenario: fn()) {
  scenarios.run(main, settings: ["--listen", "127.0.0.1:8090"], scenario)
}

// Sends one datagram from the named socket, and returns the reply, or "" if there's none.
fn send(socket: Str, datagram: Str) -> Text {
  udp_connect_to(socket, 8090)
  write_bytes(socket, datagram, 1s).bytes().utf8_lossy()
}

fn text_at(reply: Str, name: Str) -> Text { json.parse(reply).at(name).text() }

fn int_at(reply: Str, name: Str) -> Int { json.parse(reply).at(name).int() }

fn order_in(status: Str) -> Text { json.parse(status).at("order").json() }

fn reactions_in(status: Str) -> Text { json.parse(status).at("reactions").json() }

const cookie_request = `{"type":"join","seq":1,"name":"Ann","length":1}`

// A socket that has its cookie.
type Client { socket: Text, cookie: Text }

fn Client.new(socket: Str) -> Client {
  Client { socket, cookie: text_at(send(socket, cookie_request), "cookie") }
}

// `fields` is the inside of a JSON object.
fn Client.ask(self, fields: Str) -> Text { send(@socket, "\{\"cookie\":\"{@cookie}\",{fields}}") }

// Two copies of one story, which is ten minutes long.
const plain_copy = `"length":600000`

const broadcast_copy = `"length":690000,"inserts":[{"from":0,"to":30000,"skippable":true},`
  + `{"from":90000,"to":150000,"skippable":false}]`

fn Client.join(self, name: Str, party: Text? = none, film: Str = plain_copy, seq: Int = 1) -> Text {
  @ask("""
    "type":"join","seq":{seq},"name":{json.quote(name)},"party":{json.encode(party)},{film}
    """)
}

// A client that has joined a party.
type Player {
  client: Client,
  party: Text,
  token: Text,
  stamp: Int,
  heard_at: Int,
  clock_ahead: Int,
  reports: Int = 0,
}

fn Player.new(
  name: Str,
  party: Text? = none,
  film: Str = plain_copy,
  clock_ahead: Int = 0,
) -> Player {
  client = Client(name)
  welcome = client.join(name, party, film)
  stamp = int_at(welcome, "stamp")
  Player {
    client,
    party: text_at(welcome, "party"),
    token: text_at(welcome, "token"),
    stamp,
    heard_at: stamp + clock_ahead,
    clock_ahead,
  }
}

// The simulated network takes no time, but each `send` returns 100 ms after its reply came.
fn Player.clock(self) -> Int { Clock.monotonic_micros() / 1000 + @clock_ahead }

fn Player.report(
  edit self,
  position: Int,
  speed: Int = 0,
  buffered: Int = 30_000,
  got: Str = "[]",
  more_fields: Str = "",
) -> Text {
  @reports += 1
  @ask("report", @reports, """
    ,"clock":{@clock()},"position":{position},"speed":{speed},"buffered":{buffered},
    "stamp":{@stamp},"heard_at":{@heard_at},"got":{got}{more_fields}
    """)
}

fn Player.ask(self, kind: Str, seq: Int, more_fields: Str = "") -> Text {
  @client.ask("""
    "type":"{kind}","party":"{@party}","token":"{@token}","seq":{seq}{more_fields}
    """)
}

test "a friend joins by the party's code, and gets a token of their own" {
  with_server(() => {
    ann = Client("ann").join("Ann")
    bob = Client("bob").join("Bob", text_at(ann, "party"))
    expect text_at(bob, "party") == text_at(ann, "party")
    expect text_at(bob, "token") != text_at(ann, "token")
    expect text_at(Client("eve").join("Eve", "guess"), "reason") == "no_such_party"
  })
}

test "a repeated join gets the same seat, and a party has 16" {
  with_server(() => {
    ann = Client("ann")
    bob = Client("bob")
    welcome = ann.join("Ann")
    party = text_at(welcome, "party")
    for i in 1..16 { expect text_at(bob.join("{i}", party), "type") == "welcome" }

    expect text_at(bob.join("Bob", party), "reason") == "party_full"
    expect text_at(ann.join("Ann"), "token") == text_at(welcome, "token")
    expect text_at(bob.join("Ann"), "party") != party

    second = ann.join("Ann", seq: 2)
    expect int_at(second, "seq") == 2 and text_at(second, "party") != party
  })
}

test "a copy has to hold the party's story" {
  with_server(() => {
    party = text_at(Client("ann").join("Ann"), "party")
    bob = Client("bob")
    expect text_at(bob.join("Bob", party, broadcast_copy), "type") == "welcome"
    expect text_at(bob.join("Bob", party, `"length":601000`), "type") == "welcome"
    expect text_at(bob.join("Bob", party, `"length":598999`), "reason") == "different_story"
    expect text_at(bob.join("Bob", party, broadcast_copy.replace("90000,\"to", "9,\"to")), "reason")
      == "bad_inserts"
  })
}

test "only a viewer's own token works the buttons" {
  with_server(() => {
    ann = Player("Ann")
    expect ann.ask("play", 1) == `{"type":"done","seq":1}`
    for token in ["", ann.party[..], Player("Eve").token[..]] {
      expect Player { ..ann, token }.ask("pause", 2)
        == `{"type":"refused","reason":"not_joined","seq":2}`
    }
  })
}

test "no request of any kind touches a party without one of its tokens" {
  (kind, fields) = each(
    ("pause", ""),
    ("play", ""),
    ("leave", ""),
    ("seek", `,"position":9000,"seen":0`),
    ("skip", `,"by":9000,"seen":0`),
    ("react", `,"position":0,"text":"boo"`),
    ("report", `,"clock":0,"position":0,"speed":0,"buffered":0,"stamp":0,"heard_at":0`),
  )
  with_server(() => {
    var ann = Player("Ann")
    eve = Player("Eve")
    before = ann.report(0)
    for token in [eve.token[..], ann.token[..31], "{ann.token}0", ann.client.cookie] {
      reply = Player { ..eve, party: ann.party, token }.ask(kind, 1, fields)
      expect reply == `{"type":"refused","reason":"not_joined","seq":1}`
    }

    // In her own party, it works.
    expect text_at(eve.ask(kind, 1, fields), "type")
      == if kind == "report" { "status" } else { "done" }
    after = ann.report(0)
    expect after.cut_text(`"group"`).1 == before.cut_text(`"group"`).1
  })
}

test "players start at the same instant, each by its own clock and in its own copy" {
  with_server(() => {
    var ann = Player("Ann", clock_ahead: 1_000_000)
    var bob = Player("Bob", ann.party, broadcast_copy, clock_ahead: 77)
    expect order_in(ann.report(0)) == `{"do":"wait"}`
    expect order_in(bob.report(0)) == `{"do":"jump","to":30000}`
    expect text_at(bob.report(30_000), "group") == "paused"

    (ann_start, bob_start) = (ann.clock() + 500, bob.clock() + 500)
    _ = ann.ask("play", 1)
    expect order_in(ann.report(0)) == "\{\"do\":\"wait\",\"until\":{ann_start}}"
    expect order_in(bob.report(30_000)) == "\{\"do\":\"wait\",\"until\":{bob_start}}"
  })
}

test "a report that's repeated or impossible is refused" {
  with_server(() => {
    var ann = Player("Ann")
    expect text_at(ann.report(600_000), "type") == "status"
    expect text_at(ann.report(600_001), "reason") == "bad_position"
    expect text_at(ann.report(-1), "type") == "invalid"

    ann.reports = 0
    expect text_at(ann.report(0), "reason") == "stale"

    ann.stamp += 60_000
    expect text_at(ann.report(0), "reason") == "bad_stamp"
  })
}

test "a seek names a position in the seeker's copy, and moves everyone" {
  with_server(() => {
    var ann = Player("Ann")
    bob = Player("Bob", ann.party, broadcast_copy)
    expect text_at(bob.ask("seek", 1, `,"position":690001,"seen":0`), "reason") == "bad_position"
    expect text_at(bob.ask("seek", 2, `,"position":200000,"seen":0`), "type") == "done"
    expect order_in(ann.report(0)) == `{"do":"jump","to":110000}`
  })
}

// `simulate` runs this many times, with the server's tasks in different orders.
test "three people who skip back at once cause one skip" {
  with_server(() => {
    var ann = Player("Ann")
    players = [ann, Player("Bob", ann.party), Player("Cat", ann.party)]
    _ = ann.ask("seek", 1, `,"position":100000,"seen":0`)
    wait(1s)
    seen = int_at(ann.report(100_000), "stamp")

    replies = simulate(only: [], () => {
      tasks.map(players, player => player.ask("skip", 2, ",\"by\":-10000,\"seen\":{seen}"))
    })

    done = `{"type":"done","seq":2}`
    overtaken = `{"type":"refused","reason":"overtaken","seq":2}`
    expect replies.sorted() == [done, overtaken, overtaken]
    expect int_at(ann.report(100_000), "moment") == 90_000
  })
}

test "a reaction is sent once it's reached, and until it's acknowledged" {
  with_server(() => {
    ann = Player("Ann")
    var bob = Player("Bob", ann.party, broadcast_copy)
    for _ in 0..2 {
      expect text_at(ann.ask("react", 1, `,"position":70000,"text":"😱"`), "type") == "done"
    }

    expect reactions_in(bob.report(159_999, speed: 1000)) == "[]"
    for _ in 0..2 {
      expect reactions_in(bob.report(160_000))
        == `[{"id":560000000,"from":"Ann","moment":70000,"position":160000,"text":"😱"}]`
    }

    expect text_at(bob.report(160_000, got: "[1]"), "reason") == "no_such_reaction"
    expect reactions_in(bob.report(160_000, got: "[560000000]")) == "[]"
    expect reactions_in(bob.report(160_000)) == "[]"
  })
}

test "neither ids nor refusals say how much has been said about what's to come" {
  positions = each([70_000, 70_000][..], [70_001, 70_000, 500_000, 70_000][..])
  with_server(() => {
    ann = Player("Ann")
    var bob = Player("Bob", ann.party)
    for i, position in positions {
      reply = ann.ask("react", i + 1, ",\"position\":{position},\"text\":\"wow\"")
      expect text_at(reply, "type") == "done"
    }

    fields = `"from":"Ann","moment":70000,"position":70000,"text":"wow"`
    expect reactions_in(bob.report(70_000, got: "[560008000,4000000000]"))
      == "[\{\"id\":560000001,{fields}},\{\"id\":560000000,{fields}}]"
    for id in [0, 2, 3, 560_000_002] {
      expect text_at(bob.report(70_000, got: "[{id}]"), "reason") == "no_such_reaction"
    }
  })
}

test "four people who speak at once in a pause all hear each other" {
  with_server(() => {
    ann = Player("Ann")
    var players = [
      ann,
      Player("Bob", ann.party),
      Player("Cat", ann.party),
      Player("Dan", ann.party),
    ]
    stands = [8658, 8683, 8601, 8601]
    _ = ann.ask("seek", 1, `,"position":8500,"seen":0`)
    for i in 0..4 { _ = players[i].report(stands[i]) }

    _ = simulate(only: [], () => {
      tasks.map_index(
        4,
        i => players[i].ask("react", 2, ",\"position\":{stands[i]},\"text\":\"tea?\""),
      )
    })

    for i in 0..4 {
      expect reactions_in(players[i].report(stands[i])).count(`"moment":8601,`) == 4
    }
  })
}

test "a token stops working when its viewer leaves, or is silent for two minutes" {
  with_server(() => {
    var ann = Player("Ann"), bob = Player("Bob", ann.party)
    expect text_at(bob.ask("leave", 1), "type") == "done"
    expect text_at(bob.report(0), "reason") == "not_joined"

    wait(119s)
    expect text_at(ann.report(0), "type") == "status"
    wait(121s)
    expect text_at(ann.report(0), "reason") == "not_joined"
  })
}

test "a skip counts once, even if it and its viewer's join are repeated after they've left" {
  with_server(() => {
    var ann = Player("Ann")
    bob = Player("Bob", ann.party)
    skip = `,"by":10000,"seen":0`
    expect text_at(bob.ask("skip", 1, skip), "type") == "done"
    expect text_at(bob.ask("leave", 2), "type") == "done"

    expect text_at(bob.client.join("Bob", ann.party), "type") == "welcome"
    _ = bob.ask("skip", 1, skip)
    expect int_at(ann.report(0), "moment") == 10_000
  })
}

test "a party is kept for 15 minutes after its last request" {
  with_server(() => {
    party = Player("Ann").party
    wait(14m)
    expect text_at(Client("bob").join("Bob", party), "type") == "welcome"
    wait(14m)
    expect text_at(Client("cat").join("Cat", party), "type") == "welcome"
    wait(17m)
    expect text_at(Client("dan").join("Dan", party), "reason") == "no_such_party"
  })
}

test "a cookie works only at the address that it was sent to" {
  with_server(() => {
    forger = Client { ..Client("ann"), socket: "victim" }
    expect text_at(forger.join("Ann"), "type") == "retry"
  })
}

test "without a cookie, only a request gets a reply, and it's no larger" {
  with_server(() => {
    smallest = `{"type":"play","party":"","token":"","seq":1}`
    retry = send("ann", smallest)
    expect text_at(retry, "type") == "retry" and retry.size <= smallest.size
    for datagram in [
      retry[..],
      `{"type":"retry","cookie":"0123456789abcdef","seq":1}`,
      `{"type":"join","cookie":"","seq":1}`,
      `{"type":"join","name":"A","length":1}`,
      "hello ".repeat(20)[..],
      "\0",
    ] {
      expect send("stranger", datagram) == ""
    }
  })
}

test "a bad request is told what's wrong with it" {
  with_server(() => {
    ann = Client("ann")
    for name in ["", "\u{1b}[2J", "x".repeat(25)[..]] {
      expect text_at(ann.join(name), "detail").contains("1 to 24 bytes of printable text")
    }

    expect text_at(ann.ask(`"type":"dance"`), "type") == "invalid"
  })
}

fn Player.say(self, text: Str) -> Text {
  @ask("react", 1, ",\"position\":0,\"text\":{json.quote(text)}")
}

test "a name and a reaction with marks of direction are passed on unchanged" {
  (name, text) = each(
    ("דן\u{200f}"[..], "שלום!\u{200f}"[..]),
    ("\u{200e}Dan", "wow\u{200e}"),
    ("\u{61c}".repeat(12), "\u{61c}".repeat(140)),
  )
  with_server(() => {
    var ann = Player("Ann"), dan = Player(name, ann.party)
    _ = dan.report(0, buffered: 0)
    expect text_at(dan.say(text), "type") == "done"

    status = ann.report(0)
    expect status.size <= 1200 and text_at(status, "waiting_for") == name
    expect json.decode<List<wire.Reaction>>(reactions_in(status)).map(it => (it.from, it.text))
      == [(name, text)]
  })
}

test "marks of direction count toward the size, and overrides and line endings are still invalid" {
  with_server(() => {
    ann = Player("Ann")
    expect text_at(ann.client.join("\u{61c}".repeat(13)), "type") == "invalid"
    for text in ["\u{61c}".repeat(141)[..], "a\u{202e}", "a\u{2067}", "a\n", "a\r", "a\u{2028}"] {
      expect text_at(ann.say(text), "type") == "invalid"
    }
  })
}

test "a newcomer's bad join is offered a cookie, and then told which field is wrong" {
  inserts = List.filled_by(65, i => "\{\"from\":{i},\"to\":{i + 1},\"skippable\":true}").join(",")
  with_server(() => {
    for (name, film, field) in [
      ("x".repeat(25)[..], plain_copy[..], "name"),
      ("Александра Иванова", plain_copy, "name"),
      ("", plain_copy, "name"),
      ("Ann", "{plain_copy},\"inserts\":[{inserts}]", "inserts"),
      ("Ann", `"length":86400001`, "length"),
    ] {
      retry = Client { socket: "ann", cookie: "" }.join(name, film: film)
      expect retry.starts_with(`{"type":"retry"`)

      reply = Client { socket: "ann", cookie: text_at(retry, "cookie") }.join(name, film: film)
      expect text_at(reply, "type") == "invalid"
      expect text_at(reply, "detail").starts_with(json.quote(field))
    }
  })
}

const copy_with_opening_break =
  `"length":3660000,"inserts":[{"from":0,"to":60000,"skippable":false}]`

const copy_with_movable_breaks = `"length":3635000,"inserts":[`
  + `{"from":30000,"to":45000,"skippable":false,"movable":true},`
  + `{"from":615000,"to":635000,"skippable":false,"movable":true}]`

const first_break = `{"do":"break","from":30000,"to":45000}`

// Returns Bob, whose break the group is holding for, and Cat and Dan, who have movable ones.
fn players_in_bobs_hold() -> List<Player> {
  ann = Player("Ann", film: `"length":3600000`)
  var players: List<Player> = [
    Player("Bob", ann.party, copy_with_opening_break),
    Player("Cat", ann.party, copy_with_movable_breaks),
    Player("Dan", ann.party, copy_with_movable_breaks),
  ]
  for edit player in players { _ = player.report(0) }
  _ = ann.ask("play", 1)
  expect text_at(players[0].report(0, speed: 1000), "group") == "holding"
  players
}

test "a report about a break that can't be is refused, and changes nothing" {
  with_server(() => {
    var players = players_in_bobs_hold()
    for (seat, position, more_fields) in [
      (0, 0, `,"watched":[0]`),
      (1, 0, `,"watched":[30000,30001]`),
      (1, 0, `,"early":45000`),
      (1, 0, `,"early":31000,"watched":[30000]`),
      (1, 620_000, `,"early":31000`),
    ] {
      reply = players[seat].report(position, more_fields: more_fields)
      expect text_at(reply, "reason") == "bad_position"
    }

    reply = players[1].report(0, got: "[1]", more_fields: `,"watched":[30000]`)
    expect text_at(reply, "reason") == "no_such_reaction"
    expect order_in(players[1].report(0)) == first_break
  })
}

test "watched has at most 64 items, and movable is true or false" {
  with_server(() => {
    var cat = Player("Cat", film: copy_with_movable_breaks)
    for (size, kind) in [(65, "invalid"), (64, "status")] {
      watched = json.encode(List.filled(size, 30_000))
      expect text_at(cat.report(0, more_fields: ",\"watched\":{watched}"), "type") == kind
    }

    film = copy_with_movable_breaks.replace("true", "1")
    expect text_at(cat.client.join("Cat", film: film), "type") == "invalid"
  })
}

test "players who report at once in a hold are each given their own next break" {
  with_server(() => {
    var players = players_in_bobs_hold()
    simulate(only: [], () => {
      tasks.each(edit players, (i, player) => {
        (speed, more_fields, expected) = [
          (1000, "", `{"do":"play","speed":1000}`),
          (0, `,"watched":[30000]`, `{"do":"break","from":615000,"to":635000}`),
          (0, "", first_break),
        ][i]
        expect order_in(player.report(0, speed, more_fields: more_fields)) == expected
      })
    })
  })
}

test "three people who speak at once in an opening break hear each other, and can acknowledge it" {
  with_server(() => {
    var players = players_in_bobs_hold()
    doing = [(5000, 1000, ""), (100, 1000, `,"early":31000`), (400, 0, "")]
    _ = simulate(only: [], () => {
      tasks.map_index(
        3,
        i => players[i].ask("react", 1, ",\"position\":{doing[i].0},\"text\":\"tea?\""),
      )
    })

    for i, (position, speed, more_fields) in doing {
      sent = reactions_in(players[i].report(position, speed, more_fields: more_fields))
      expect sent.count(`"moment":-1,"position":0,`) == 3
      expect reactions_in(players[i].report(position, speed, got: "[-8000,-7999,-7998]")) == "[]"
    }

    expect text_at(players[2].report(400, got: "[-7997]"), "reason") == "no_such_reaction"
    expect text_at(players[2].report(400, got: "[-8001]"), "type") == "invalid"
  })
}

test "a shutdown is prompt" {
  with_server(() => {
    since = checkpoint()
    send_sigterm()
    expect since.exit_codes() == [0] and checkpoint().at - since.at < 1000
  })
}

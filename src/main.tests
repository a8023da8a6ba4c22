// These tests run the real main on a simulated network and clock, and speak JSON as a player would.
import json
import server/scenarios { checkpoint, send_sigterm, udp_connect_to, write_bytes }

with scenarios

fn with_server(scenario: fn()) {
  scenarios.run(main, settings: ["--listen", "127.0.0.1:8090"], scenario)
}

// Sends one datagram from the named socket, and returns the reply, or "" if there's none.
fn send(socket: Str, datagram: Str) -> Text {
  udp_connect_to(socket, 8090)
  write_bytes(socket, datagram, 1s).bytes().utf8_lossy()
}

fn text_at(reply: Str, name: Str) -> Text { json.parse(reply).at(name).text() }

const cookie_request = `{"cookie":"0000000000000000","type":"join","name":"Ann","length":1}`

// A socket that has its cookie.
type Client { socket: Text, cookie: Text }

fn Client.new(socket: Str) -> Client {
  Client { socket, cookie: text_at(send(socket, cookie_request), "cookie") }
}

// `fields` is the inside of a JSON object.
fn Client.ask(self, fields: Str) -> Text { send(@socket, "\{\"cookie\":\"{@cookie}\",{fields}}") }

// Two copies of one story, which is ten minutes long.
const plain_copy = `"length":600000`

const broadcast_copy = `"length":690000,"inserts":[{"from":0,"to":30000,"skippable":true},`
  + `{"from":90000,"to":150000,"skippable":false}]`

fn Client.join(self, name: Str, party: Text? = none, film: Str = plain_copy) -> Text {
  @ask("""
    "type":"join","name":{json.quote(name)},"party":{json.encode(party)},{film}
    """)
}

// A client that has joined a party.
type Player { client: Client, party: Text, token: Text }

fn Player.new(name: Str, party: Text? = none, film: Str = plain_copy) -> Player {
  client = Client(name)
  welcome = client.join(name, party, film)
  Player { client, party: text_at(welcome, "party"), token: text_at(welcome, "token") }
}

fn Player.ask(self, kind: Str, seq: Int, more_fields: Str = "") -> Text {
  @client.ask("""
    "type":"{kind}","party":"{@party}","token":"{@token}","seq":{seq}{more_fields}
    """)
}

test "a friend joins by the party's code, and gets a token of their own" {
  with_server(() => {
    ann = Client("ann").join("Ann")
    bob = Client("bob").join("Bob", text_at(ann, "party"))
    expect text_at(bob, "party") == text_at(ann, "party")
    expect text_at(bob, "token") != text_at(ann, "token")
    expect text_at(Client("eve").join("Eve", "guess"), "reason") == "no_such_party"
  })
}

test "a repeated join gets the same seat, and a party has 16" {
  with_server(() => {
    ann = Client("ann")
    bob = Client("bob")
    welcome = ann.join("Ann")
    party = text_at(welcome, "party")
    for i in 1..16 { expect text_at(bob.join("{i}", party), "type") == "welcome" }

    expect text_at(bob.join("Bob", party), "reason") == "party_full"
    expect ann.join("Ann") == welcome
    expect text_at(bob.join("Ann"), "party") != party
  })
}

test "a copy has to hold the party's story" {
  with_server(() => {
    party = text_at(Client("ann").join("Ann"), "party")
    bob = Client("bob")
    expect text_at(bob.join("Bob", party, broadcast_copy), "type") == "welcome"
    expect text_at(bob.join("Bob", party, `"length":601000`), "type") == "welcome"
    expect text_at(bob.join("Bob", party, `"length":598999`), "reason") == "different_story"
    expect text_at(bob.join("Bob", party, broadcast_copy.replace("90000,\"to", "9,\"to")), "reason")
      == "bad_inserts"
  })
}

test "only a viewer's own token works the buttons" {
  with_server(() => {
    ann = Player("Ann")
    expect ann.ask("play", 1) == `{"type":"done","seq":1}`
    for token in ["", ann.party[..], Player("Eve").token[..]] {
      expect Player { ..ann, token }.ask("pause", 2)
        == `{"type":"refused","reason":"not_joined","seq":2}`
    }
  })
}

test "a cookie works only at the address that it was sent to" {
  with_server(() => {
    forger = Client { ..Client("ann"), socket: "victim" }
    expect text_at(forger.join("Ann"), "type") == "retry"
  })
}

test "without a cookie, only a request that's as large as the reply gets one" {
  with_server(() => {
    retry = send("ann", cookie_request)
    expect text_at(retry, "type") == "retry"
    for datagram in [
      retry[..],
      `{"type":"join","name":"A","length":1}`,
      "hello ".repeat(20)[..],
      "\0",
    ] {
      expect send("stranger", datagram) == ""
    }
  })
}

test "a bad request is told what's wrong with it" {
  with_server(() => {
    ann = Client("ann")
    for name in ["", "\u{1b}[2J", "x".repeat(25)[..]] {
      expect text_at(ann.join(name), "detail").contains("1 to 24 bytes of printable text")
    }

    expect text_at(ann.ask(`"type":"dance"`), "type") == "invalid"
  })
}

test "a shutdown is prompt" {
  with_server(() => {
    since = checkpoint()
    send_sigterm()
    expect since.exit_codes() == [0] and checkpoint().at - since.at < 1000
  })
}

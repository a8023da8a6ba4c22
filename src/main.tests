// These tests run the real main on a simulated network and clock, and speak JSON as a player would.
import json
import server/scenarios { checkpoint, send_sigterm, udp_connect_to, write_bytes }

with scenarios

fn with_server(scenario: fn()) {
  scenarios.run(main, settings: ["--listen", "127.0.0.1:8090"], scenario)
}

// Sends one datagram from the named socket, and returns the reply, or "" if there's none.
fn send(socket: Str, datagram: Str) -> Text {
  udp_connect_to(socket, 8090)
  write_bytes(socket, datagram, 1s).bytes().utf8_lossy()
}

fn text_at(reply: Str, name: Str) -> Text { json.parse(reply).at(name).text() }

fn join_request(name: Str, party: Str?) -> Text {
  json.object().put("type", "join").put("name", name).put("party", party).finish()
}

test "a friend joins by the party's code, and gets a token of their own" {
  with_server(() => {
    ann = send("ann", join_request("Ann", none))
    bob = send("bob", join_request("Bob", text_at(ann, "party")))
    expect text_at(bob, "party") == text_at(ann, "party")
    expect text_at(bob, "token") != text_at(ann, "token")
    expect text_at(send("eve", join_request("Eve", "guess")), "reason") == "no_such_party"
  })
}

test "a repeated join gets the same seat, and a party has 16" {
  with_server(() => {
    welcome = send("ann", join_request("Ann", none))
    party = text_at(welcome, "party")
    for i in 1..16 {
      expect text_at(send("bob", join_request("{i}", party)), "type") == "welcome"
    }

    expect text_at(send("bob", join_request("Bob", party)), "reason") == "party_full"
    expect send("ann", join_request("Ann", none)) == welcome
    expect text_at(send("cat", join_request("Ann", none)), "party") != party
  })
}

test "a shutdown is prompt" {
  with_server(() => {
    since = checkpoint()
    send_sigterm()
    expect since.exit_codes() == [0] and checkpoint().at - since.at < 1000
  })
}

import ./edition { Insert, day }

fn plain() -> Edition { Edition.of(1000, []) else panic("it's valid") }

// It has a recap, and a break after 400 ms of story.
fn broadcast() -> Edition {
  recap = Insert { from: 0, to: 100, skippable: true }
  Edition.of(1300, [recap, Insert { from: 500, to: 700, skippable: false }])
    else panic("it's valid")
}

test "a reaction to what follows a break isn't sent during the break" {
  var reactions = Reactions()
  reactions.add("ann", own_moment(plain(), 400), "he's alive!")
  expect reactions.due(Received(), broadcast(), each(0, 400, 499, 500, 699)).is_empty()
  expect reactions.due(Received(), broadcast(), 700)
    == [Reaction { id: 3_200_000, from: "ann", moment: 400, position: 700, text: "he's alive!" }]
}

test "a reaction during a break is to what came before it" {
  var reactions = Reactions()
  reactions.add("bob", own_moment(broadcast(), 600), "not now!")
  expect reactions.due(Received(), plain(), 398).is_empty()
  expect reactions.due(Received(), plain(), 399).size == 1
  expect reactions.due(Received(), broadcast(), 500).size == 1
}

test "a reaction before the story is sent anywhere, and is acknowledged like any other" {
  position = each(0, 99, 100, 1300)
  var reactions = Reactions(), received = Received()
  for _ in 0..2 { reactions.add("ann", -1, "tea?") }
  received.acknowledge([-7999], reactions, broadcast(), position)
  expect reactions.due(received, broadcast(), position)
    == [Reaction { id: -8000, from: "ann", moment: -1, position: 0, text: "tea?" }]
  expect received.acknowledge(
    [each(-7998, -1)],
    reactions,
    broadcast(),
    position,
  ) fails :no_such_reaction
}

type Step = react(at: Spot, is_long: Bool) | report(at: Spot, is_reply_lost: Bool)
type Spot = Int where 0 <= it <= 1000

// Ann reacts in the plain copy, and Bob moves about in the other.
test "each reaction arrives, never early, and never after it's acknowledged" (steps: List<Step>) {
  var reactions = Reactions(), received = Received(), ids = List<Id>(), got = List<Id>()
  for step in steps {
    match step {
      :react(at, is_long) => {
        reactions.add("ann", own_moment(plain(), at), `"`.repeat(if is_long { 280 } else { 1 }))
        ids.push(at * 8000 + ids.count(id => id / 8000 == at))
      }
      :report(at, is_reply_lost) => for reaction in reactions.due(received, broadcast(), at) {
        moment = reaction.id / 8000
        expect at >= moment + if moment < 400 { 100 } else { 300 }
        expect not got.has(reaction.id)
        if is_reply_lost { continue }
        got.push(reaction.id)
        received.acknowledge([reaction.id], reactions, broadcast(), at)
      }
    }
  }

  for _ in ids {
    sent = reactions.due(received, broadcast(), 1300).map(reaction => reaction.id)
    received.acknowledge(sent, reactions, broadcast(), 1300)
    got.extend(sent)
  }

  expect got.sorted() == ids.sorted()
}

test "a reaction that's acknowledged after a jump back isn't sent again" {
  var reactions = Reactions(), received = Received()
  reactions.add("ann", 400, "he's alive!")
  received.acknowledge([reactions.due(received, plain(), 400)[0].id], reactions, plain(), 0)
  expect reactions.due(received, plain(), 400).is_empty()
}

test "an unknown id is refused only once its moment is reached, and doesn't hide a later reaction" {
  var reactions = Reactions(), received = Received()
  received.acknowledge([3_200_000], reactions, broadcast(), 699)
  expect received.acknowledge([3_200_000], reactions, broadcast(), 700) fails :no_such_reaction
  reactions.add("ann", 400, "he's alive!")
  expect reactions.due(received, broadcast(), 700).map(reaction => reaction.id) == [3_200_000]
}

test "a status has room for 16 of the shortest reactions, and the 17th wouldn't fit" {
  var reactions = Reactions()
  for _ in 0..17 { reactions.add("a", 0, "!") }
  sent = reactions.due(Received(), plain(), 0)
  expect sent.map(reaction => reaction.id) == List.filled_by(16, i => 16 - i)
  expect 17 * (json.encode(sent[15]).size + 1) > max_bytes_per_status
}

test "the longest reaction fits in a status" {
  var reactions = Reactions()
  for _ in 0..2 { reactions.add(`"`.repeat(24), day, `"`.repeat(280)) }
  sent = reactions.due(Received(), Edition.of(day, []) else panic("it's valid"), day)
  expect sent.size == 1 and json.encode(sent[0]).size < max_bytes_per_status
}

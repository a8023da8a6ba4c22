import ./edition { Insert }

fn plain() -> Edition { Edition.of(1000, []) else panic("it's valid") }

// It has a recap, and a break after 400 ms of story.
fn broadcast() -> Edition {
  recap = Insert { from: 0, to: 100, skippable: true }
  Edition.of(1300, [recap, Insert { from: 500, to: 700, skippable: false }])
    else panic("it's valid")
}

test "a reaction to what follows a break isn't sent during the break" {
  var reactions = Reactions()
  reactions.add("ann", own_moment(plain(), 400), "he's alive!")
  expect reactions.due(Received(), broadcast(), each(0, 400, 499, 500, 699)).is_empty()
  expect reactions.due(Received(), broadcast(), 700)
    == [Reaction { id: 0, from: "ann", moment: 400, position: 700, text: "he's alive!" }]
}

test "a reaction during a break is to what came before it" {
  var reactions = Reactions()
  reactions.add("bob", own_moment(broadcast(), 600), "not now!")
  expect reactions.due(Received(), plain(), 398).is_empty()
  expect reactions.due(Received(), plain(), 399).size == 1
  expect reactions.due(Received(), broadcast(), 500).size == 1
}

type Step = react(at: Spot, is_long: Bool) | report(at: Spot, is_reply_lost: Bool)
type Spot = Int where 0 <= it <= 1000

// Ann reacts in the plain copy, and Bob moves about in the other.
test "each reaction arrives, never early, and never after it's acknowledged" (steps: List<Step>) {
  var reactions = Reactions(), received = Received(), moments = List<Int>(), got = List<Size>()
  for step in steps {
    match step {
      :react(at, is_long) => {
        reactions.add("ann", own_moment(plain(), at), `"`.repeat(if is_long { 280 } else { 1 }))
        moments.push(at)
      }
      :report(at, is_reply_lost) => for reaction in reactions.due(received, broadcast(), at) {
        moment = moments[reaction.id]
        expect at >= moment + if moment < 400 { 100 } else { 300 }
        expect not got.has(reaction.id)
        if is_reply_lost { continue }
        got.push(reaction.id)
        received.acknowledge([reaction.id], reactions)
      }
    }
  }

  for _ in moments {
    ids = reactions.due(received, broadcast(), 1300).map(reaction => reaction.id)
    received.acknowledge(ids, reactions)
    got.extend(ids)
  }

  expect got.sorted() == List.filled_by(moments.size, id => id)
}

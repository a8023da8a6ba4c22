// Rules that take more than one request to state. Nothing calls these, and each is proved to
// return true for every party.
part of party

// What's said while the group waits is in the next status of anyone who is stopped with it, even in
// a break, unless they've gone back or say that they already have it.
pub fn is_heard_when_stopped(
  edit party: Party,
  author: Str,
  seq: Seq,
  react: React,
  friend: Str,
  report_seq: Seq,
  report: Report,
) -> ProofOnly<Bool> fails nothing {
  claim result

  seat = party.find(author) else return proof_only(true)
  friends_seat = party.find(friend) else return proof_only(true)
  spec own = max(reach(party.viewers[seat].edition, react.position), 0)
  spec listener = party.viewers[friends_seat]
  spec applies = (not party.has_done(author, seq)
    and party.stands_near(own)
    and party.stopped_with(listener) is some(position)
    and not party.is_out_of_earshot(listener, position, own)
    and position <= report.position
    and report.got.is_empty())
  proof if applies and listener.stopped_at is some(stood) {
    reactions.stays_reached(listener.edition, stood, report.position)
  }

  party.act(author, seq, :react(react)) catch _ { return proof_only(true) }
  prove party.find(friend) == friends_seat
  status = party.report(friend, report_seq, report) catch _ { return proof_only(true) }
  proof_only(if applies { status.reactions.first()?.text == react.text })
}

// Of two people who skip or seek at once, the second is refused and moves nothing, however late
// their press arrives.
pub fn two_skips_are_one(
  edit party: Party,
  first: Str,
  first_seq: Seq,
  first_press: Action,
  second: Str,
  second_seq: Seq,
  second_press: Action,
  arrives: Size,
) -> ProofOnly<Bool> fails nothing {
  claim result

  if first == second or arrives < party.now { return proof_only(true) }
  spec applies = seen_by(first_press) is not none
    and not party.has_done(first, first_seq)
    and seen_by(second_press) is some(seen)
    and seen < party.now + 1000
  party.act(first, first_seq, first_press) catch _ { return proof_only(true) }
  party.advance_to(arrives)
  spec before = party
  party.act(second, second_seq, second_press) catch _ {
    return proof_only(if applies { identical(party, before) })
  }

  proof_only(
    if applies {
      identical(party, before) and party.has_done(second, second_seq)
    }
  )
}

type Outcome = status(Status) | done | refused(Refusal)

// Says that two parties differ only in reactions beyond `horizon`, and in who has sent and received
// them, as far as the viewer in `seat` is concerned.
spec fn look_alike(a: Party, b: Party, seat: Int, horizon: Int) -> Bool {
  identical(a.playhead, b.playhead)
    and identical(a.seeks, b.seeks)
    and a.now == b.now
    and have_same_viewers(a, b)
    and 0 <= seat < a.viewers.size
    and reactions.agree(
      a.reactions,
      a.viewers[seat].received,
      b.reactions,
      b.viewers[seat].received,
      horizon,
    )
}

spec fn have_same_viewers(a: Party, b: Party) -> Bool {
  a.viewers.size == b.viewers.size and every i, viewer in a.viewers {
    identical(viewer, Viewer {
      ..b.viewers[i],
      received: viewer.received,
      last_action: viewer.last_action,
      reactions_sent: viewer.reactions_sent,
    })
  }
}

// Just the part of a viewer that their orders may depend on. Only claims call this and the next
// two.
fn as_steered(viewer: Viewer) -> Viewer {
  Viewer { ..viewer, received: reactions.Received(), last_action: 0, reactions_sent: 0 }
}

fn after_hearing(
  take viewer: Viewer,
  seq: Seq,
  report: Report,
  now: Size,
  group: Group,
) -> (Viewer, steering.Player) {
  player = viewer.hear(seq, report, now)
  viewer.observe(player, group)
  (viewer, player)
}

// The rest of a viewer makes no difference to how their report is taken.
proof fn hears_alike(viewer: Viewer, seq: Seq, report: Report, now: Size, group: Group) {
  claim if after_hearing(viewer, seq, report, now, group) returns whole {
    after_hearing(as_steered(viewer), seq, report, now, group) returns heard
      and identical(heard, (as_steered(whole.0), whole.1))
  }
}

fn after_steering(
  take viewer: Viewer,
  player: steering.Player,
  group: Group,
) -> (Viewer, steering.Order) {
  order = viewer.steer(player, group)
  (viewer, order)
}

// In two such parties, a report from before the horizon gets the same status or the same refusal,
// and they still look alike afterward.
pub fn hides_what_is_not_reached(
  edit a: Party,
  edit b: Party,
  token: Str,
  seq: Seq,
  report: Report,
  horizon: Int,
) -> ProofOnly<Bool> fails nothing {
  claim result

  seat = a.find(token) else return proof_only(true)
  spec (was_a, was_b) = (a, b)
  spec reached = reach(a.viewers[seat].edition, report.position)
  spec applies = look_alike(a, b, seat, horizon) and reached <= horizon
  prove if applies { b.find(token) == seat }
  told_a = Outcome.status(a.report(token, seq, report)) catch reason { Outcome.refused(reason) }
  told_b = Outcome.status(b.report(token, seq, report)) catch reason { Outcome.refused(reason) }
  prove if applies { (told_a is :status(_)) == (told_b is :status(_)) }
  prove if applies and told_a is :refused(_) { told_a == told_b }
  proof if applies and told_a is :status(_) {
    reactions.agree_after_acknowledging(
      a.reactions,
      was_a.viewers[seat].received,
      a.viewers[seat].received,
      b.reactions,
      was_b.viewers[seat].received,
      b.viewers[seat].received,
      report.got,
      horizon,
    )
    reactions.same_are_owed(
      a.reactions,
      a.viewers[seat].received,
      b.reactions,
      b.viewers[seat].received,
      reached,
      horizon,
    )
    reactions.same_are_due(
      a.reactions,
      a.viewers[seat].received,
      b.reactions,
      b.viewers[seat].received,
      a.viewers[seat].edition,
      report.position,
    )

    // The viewer is steered alike in both, so both hold for the same person.
    prove identical(as_steered(was_a.viewers[seat]), as_steered(was_b.viewers[seat]))
    same_holds(was_a, was_b)
    prove identical(was_a.group(), was_b.group())
    prove identical(a.viewers[seat].patience, b.viewers[seat].patience)
    prove every i, viewer in a.viewers { viewer.patience.hold() == b.viewers[i].patience.hold() }
    prove identical(a.viewers[seat].edition, b.viewers[seat].edition)
    prove every i, viewer in a.viewers {
      viewer.makes_time_for_breaks() == b.viewers[i].makes_time_for_breaks()
    }

    same_holds(a, b)
    prove identical(a.group(), b.group())
    prove every i, viewer in a.viewers { viewer.name == b.viewers[i].name }
    prove a.slowest()?.name == b.slowest()?.name
  }

  proof_only(
    if applies {
      told_a == told_b and (told_a is :refused(_) or look_alike(a, b, seat, horizon))
    }
  )
}

// A reaction that's attached beyond the horizon leaves the party looking as it did.
pub fn hides_a_later_reaction(
  edit party: Party,
  author: Str,
  seq: Seq,
  react: React,
  seat: Size,
  horizon: Int,
) -> ProofOnly<Bool> fails nothing {
  claim result

  if seat >= party.viewers.size { return proof_only(true) }
  spec before = party
  party.act(author, seq, :react(react)) catch _ { return proof_only(true) }
  spec attached = party.reactions.moments().last() else 0
  spec applies = not before.has_done(author, seq) and attached > horizon
  proof if applies {
    reactions.agree_after_adding_unseen(
      before.reactions,
      party.reactions,
      before.viewers[seat].received,
      attached,
      horizon,
    )
  }

  proof_only(if applies { look_alike(before, party, seat, horizon) })
}

// In two such parties, a press gets the same answer, and they still look alike afterward. The one
// exception is a reaction to a party that already has 8,000.
pub fn hides_it_from_a_press(
  edit a: Party,
  edit b: Party,
  token: Str,
  seq: Seq,
  action: Action,
  seat: Size,
  horizon: Int,
) -> ProofOnly<Bool> fails nothing {
  claim result

  presser = a.find(token) else return proof_only(true)
  spec (was_a, was_b) = (a, b)
  spec applies = look_alike(a, b, seat, horizon)
    and a.viewers[presser].last_action == b.viewers[presser].last_action
    and a.viewers[presser].reactions_sent == b.viewers[presser].reactions_sent
    and max(a.reactions.moments().size, b.reactions.moments().size) < 8000
  prove if applies { b.find(token) == presser }
  told_a = {
    a.act(token, seq, action)
    Outcome.done
  } catch reason {
    Outcome.refused(reason)
  }

  told_b = {
    b.act(token, seq, action)
    Outcome.done
  } catch reason {
    Outcome.refused(reason)
  }

  prove if applies { told_a == told_b }
  proof if applies
      and told_a is :done
      and action is :react(react)
      and not was_a.has_done(token, seq) {
    spec attached = a.reactions.moments().last() else 0
    spec own = max(reach(was_a.viewers[presser].edition, react.position), 0)

    prove was_b.may_attach(own, attached)
    prove b.reactions.moments().last() == attached
    reactions.agree_after_adding_to_both(
      was_a.reactions,
      a.reactions,
      was_a.viewers[seat].received,
      was_b.reactions,
      b.reactions,
      was_b.viewers[seat].received,
      was_a.viewers[presser].name,
      react.text,
      attached,
      horizon,
    )
  }

  spec is_done = applies and told_a is :done

  // Both parties have the same playhead and seeks afterward.
  prove if is_done { identical(a.playhead, b.playhead) }
  prove if is_done { identical(a.seeks, b.seeks) and a.now == b.now }

  // A press changes nothing about a viewer but their own counts.
  prove if is_done { have_same_viewers(a, b) }

  // In particular, it acknowledges nothing, so the same reactions are still owed.
  prove if is_done {
    identical(a.viewers[seat].received, was_a.viewers[seat].received)
      and identical(b.viewers[seat].received, was_b.viewers[seat].received)
  }

  proof_only(
    if applies {
      told_a == told_b and (told_a is :refused(_) or look_alike(a, b, seat, horizon))
    }
  )
}

// Time that passes in two steps does what it may do in one.
proof fn steps_add_up(first: Party, second: Party, third: Party) {
  require second.is_later(first), third.is_later(second)
  claim third.is_later(first)
}

// All that's charged is at least one viewer's stall and one viewer's break.
proof fn charges_add_up(before: [Viewer], after: [Viewer]) {
  require before.size == after.size and every i in 0..after.size {
    after[i].patience.totals.stalls >= before[i].patience.totals.stalls
      and after[i].patience.totals.breaks >= before[i].patience.totals.breaks
  }

  spec charged = waited_for(after) - waited_for(before)
  claim charged >= 0 and every i in 0..after.size {
    spec stalls = after[i].patience.totals.stalls - before[i].patience.totals.stalls
    after[i].patience.waited() - before[i].patience.waited() <= charged
      and every j in 0..after.size {
        stalls + after[j].patience.totals.breaks - before[j].patience.totals.breaks <= charged
      }
  }

  if after.size > 0 {
    charges_add_up(before[..before.size - 1], after[..after.size - 1])
  }
}

// When the group starts depends only on its playhead and its viewers' patience.
proof fn same_holds(a: Party, b: Party) {
  require identical(a.playhead, b.playhead), a.viewers.size == b.viewers.size
  require every i, viewer in a.viewers { identical(viewer.patience, b.viewers[i].patience) }
  claim a.hold() == b.hold() and a.group().starts_in == b.group().starts_in
}

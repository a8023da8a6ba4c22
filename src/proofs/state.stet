// What each request should make of its party. Only claims call these. By matching them, the state
// inherits all that's proved of a Party.
part of state

fn after_waiting(take party: Party, now: Size) -> Party {
  party.advance_to(now)
  party
}

fn after_joining(
  take party: Party,
  ticket: Ticket,
  name: Name,
  edition: Edition,
  now: Size,
) -> Party {
  party.advance_to(now)
  _ = party.join(ticket.join_id, ticket.token, name, edition)
  party
}

fn after_leaving(take party: Party, caller: Caller, now: Size) -> Party {
  party.advance_to(now)
  party.leave(caller.token)
  party
}

fn after_acting(take party: Party, caller: Caller, action: Action, now: Size) -> Party {
  party.advance_to(now)
  party.act(caller.token, caller.seq, action)
  party
}

fn after_reporting(
  take party: Party,
  caller: Caller,
  report: Report,
  now: Size,
) -> (Party, Status) {
  party.advance_to(now)
  status = party.report(caller.token, caller.seq, report)
  (party, status)
}

// Of two people who skip or seek at once, the second is refused, however late their press arrives.
pub fn second_skip_is_refused(
  edit state: State,
  first: Caller,
  first_press: Action,
  now: Size,
  second: Caller,
  second_press: Action,
  arrives: Size,
  has_memory: (Bool, Bool),
) -> ProofOnly<Bool> fails nothing {
  claim result

  if first.party != second.party or first.token == second.token { return proof_only(true) }
  spec applies = state.parties.get(first.party) is some(was)
    and not was.has_done(first.token, first.seq)
    and seen_by(first_press) is not none
    and seen_by(second_press) is some(seen)
    and seen < now + 1000
  _ = state.act(first, first_press, now, has_memory.0) catch _ { return proof_only(true) }
  spec is_new =
    state.parties.get(second.party) is some(moved) and not moved.has_done(second.token, second.seq)
  _ = state.act(second, second_press, arrives, has_memory.1) catch _ { return proof_only(true) }
  proof_only(not (applies and is_new))
}

// All the parties. A change runs on a draft, so if it's refused or panics, nothing has changed.
part proofs/state

import addr { Addr }
import shared_state { SharedState, Table, Visitor }
import ./edition { Edition }
import ./party { Action, Party, seen_by }
import ./secrets { Ticket }
import ./wire { Caller, Done, Join, Name, Refusal, Report, Status, Welcome }

const max_parties = 10_000
const max_parties_per_household = 50

// An idle party is kept this many milliseconds, so that its viewers can come back to it.
const max_idle_time = 900_000

pub shared port Shared = SharedState<State>

pub type State { parties: Table<Text, Party> = Table() }

fn State.visit_tables(edit self, edit visitor: Visitor) { @parties.visit(edit visitor) }

pub fn new() -> SharedState<State> { shared_state.new(State {}, State.visit_tables) }

// Says that every party but this one is as it was.
spec fn State.changes_only(self, before: State, code: Str) -> Bool {
  every other: Text {
    other == code or identical(@parties.get(other), before.parties.get(other))
  }
}

spec fn State.holds(self, code: Str, party: Party) -> Bool {
  identical(@parties.get(code), some(party))
}

// Says that the caller has the token of a viewer in the party that they name.
spec fn State.admits(self, caller: Caller) -> Bool {
  @parties.get(caller.party) is some(party) and party.has_viewer(caller.token)
}

// The party with this code, as it is at `now`.
fn State.party(edit self, code: Str, now: Size) -> edit Party fails Refusal {
  edit party = @parties.get_to_edit(code) else fail Refusal.no_such_party
  party.advance_to(now)
  party
}

fn State.open(edit self, code: Str, take party: Party) {
  if @parties.size() >= max_parties { fail Refusal.server_full }
  if @parties.count((_, other) => other.opened_by == party.opened_by) >= max_parties_per_household {
    fail Refusal.too_many_parties
  }

  @parties.put(code, party)
}

pub fn State.forget_idle_parties(edit self, now: Size) {
  @parties.retain((_, party) => now - party.now <= max_idle_time)
}

pub fn State.join(
  edit self,
  join: Join,
  ticket: Ticket,
  household: Addr,
  now: Size,
  has_memory: Bool,
) -> Welcome {
  claim @changes_only(old self, join.party else ticket.party)

  // A party is entered only by its code, and opening one never replaces another.
  claim if succeeds {
    result.party == (join.party else ticket.party)
      and @parties.get(result.party) is some(party)
      and party.has_seat(ticket.join_id, result.token)
      and if (old @parties).get(result.party) is some(was) {
        Edition.of(join.length, join.inserts) is some(edition)
          and identical(party, after_joining(was, ticket, join.name, edition, now))
      } else {
        join.party is none
      }
  }

  // Whoever has the code is let in, if the party will have them. Only a new seat needs memory.
  claim if join.party is some(named)
      and (old @parties).get(named) is some(was)
      and Edition.of(join.length, join.inserts) is some(film) {
    succeeds
      == ((after_joining(was, ticket, join.name, film, now) returns _)
        and (has_memory or after_waiting(was, now).has_joined(ticket.join_id)))
  }

  edition = Edition.of(join.length, join.inserts) else fail Refusal.bad_inserts
  code = join.party else ticket.party
  if join.party is none and not @parties.has(code) {
    @open(code, Party(edition.story_length(), household, now))
  }

  edit party = @party(code, now)
  if not has_memory and not party.has_joined(ticket.join_id) { fail Refusal.server_full }
  token = party.join(ticket.join_id, ticket.token, join.name, edition)
  Welcome { seq: join.seq, party: code, token, stamp: now }
}

pub fn State.leave(edit self, caller: Caller, now: Size) -> Done {
  claim @changes_only(old self, caller.party)
  claim if succeeds { (old self).admits(caller) }
  claim if (old @parties).get(caller.party) is some(was) {
    if after_leaving(was, caller, now) returns party {
      succeeds and @holds(caller.party, party)
    } else {
      fails
    }
  }

  @party(caller.party, now).leave(caller.token)
  Done { seq: caller.seq }
}

pub fn State.act(edit self, caller: Caller, action: Action, now: Size, has_memory: Bool) -> Done {
  claim @changes_only(old self, caller.party)
  claim if succeeds { (old self).admits(caller) }

  // Only a new reaction needs memory. Any other press is up to the party.
  claim if (old @parties).get(caller.party) is some(was) {
    if not has_memory and action is :react(_) and not was.has_done(caller.token, caller.seq) {
      fails
    } else if after_acting(was, caller, action, now) returns party {
      succeeds and result.seq == caller.seq and @holds(caller.party, party)
    } else {
      fails
    }
  }

  // A skip or a seek overtakes those that others pressed before hearing of it, which then fail.
  claim if (old @parties).get(caller.party) is some(was)
      and not was.has_done(caller.token, caller.seq)
      and seen_by(action) is some(seen) {
    if was.overtakes(caller.token, seen) {
      fails
    } else if succeeds {
      @parties.get(caller.party) is some(party)
        and every other: Text { other == caller.token or party.overtakes(other, now + 999) }
    }
  }

  // A press that arrives again only lets time pass.
  claim if succeeds
      and (old @parties).get(caller.party) is some(was)
      and was.has_done(caller.token, caller.seq) {
    @holds(caller.party, after_waiting(was, now))
  }

  claim if succeeds {
    @parties.get(caller.party) is some(party) and party.has_done(caller.token, caller.seq)
  }

  spec stored = @parties.get(caller.party)
  edit party = @party(caller.party, now)

  // The time that has passed doesn't change whether this press is new.
  prove if stored is some(was) and party.has_viewer(caller.token) {
    party.has_done(caller.token, caller.seq) == was.has_done(caller.token, caller.seq)
  }

  if not has_memory and action is :react(_) and party.is_new_press(caller.token, caller.seq) {
    fail Refusal.server_full
  }

  party.act(caller.token, caller.seq, action)
  Done { seq: caller.seq }
}

pub fn State.report(edit self, caller: Caller, report: Report, now: Size) -> Status {
  claim @changes_only(old self, caller.party)
  claim if succeeds { (old self).admits(caller) }
  claim if (old @parties).get(caller.party) is some(was) {
    if after_reporting(was, caller, report, now) returns (party, status) {
      succeeds and result == status and @holds(caller.party, party)
    } else {
      fails
    }
  }

  // No spoilers.
  claim if succeeds {
    (old @parties).get(caller.party) is some(was) and every reaction in result.reactions {
      was.has_shown(caller.token, report.position, reaction.moment)
    }
  }

  @party(caller.party, now).report(caller.token, caller.seq, report)
}

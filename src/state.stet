// All the parties. A change runs on a draft, so if it's refused or panics, nothing has changed.
import shared_state { SharedState, Table, Visitor }
import ./edition { Edition }
import ./party { Action, Party }
import ./secrets { Ticket }
import ./wire { Caller, Done, Join, Refusal, Report, Status, Welcome }

pub shared port Shared = SharedState<State>

pub type State { parties: Table<Text, Party> = Table() }

fn State.visit_tables(edit self, edit visitor: Visitor) { @parties.visit(edit visitor) }

pub fn new() -> SharedState<State> { shared_state.new(State {}, State.visit_tables) }

// The party with this code, as it is at `now`.
fn State.party(edit self, code: Str, now: Size) -> edit Party fails Refusal {
  edit party = @parties.get_to_edit(code) else fail Refusal.no_such_party
  party.advance_to(now)
  party
}

pub fn State.join(edit self, join: Join, ticket: Ticket, now: Size) -> Welcome {
  edition = Edition.of(join.length, join.inserts) else fail Refusal.bad_inserts
  code = join.party else ticket.party
  if join.party is none and not @parties.has(code) {
    @parties.put(code, Party(edition.story_length(), now))
  }

  @party(code, now).join(ticket.token, join.name, edition)
  Welcome { party: code, token: ticket.token, stamp: now }
}

pub fn State.leave(edit self, caller: Caller, now: Size) -> Done {
  @party(caller.party, now).leave(caller.token)
  Done { seq: caller.seq }
}

pub fn State.act(edit self, caller: Caller, action: Action, now: Size) -> Done {
  @party(caller.party, now).act(caller.token, caller.seq, action)
  Done { seq: caller.seq }
}

pub fn State.report(edit self, caller: Caller, report: Report, now: Size) -> Status {
  @party(caller.party, now).report(caller.token, caller.seq, report)
}

// The messages. Each datagram is one JSON object, whose "type" says which it is.
import format { Flat }
import json { Json, Number }
import ./clock_offset { Reading }
import ./edition { Insert, Position, day }
import ./steering { Order }

const max_name_size = 24
const max_comment_size = 280
const max_inserts = 64
const max_acknowledged = 64

// Hebrew and Arabic need the three marks of direction. Each acts as an invisible letter, and unlike
// an override, can't reverse the words around it.
fn is_printable(text: Str) -> Bool {
  text.chars.all(c => c is '\u{200e}' | '\u{200f}' | '\u{61c}' or not c.is_unsafe_to_print())
}

pub type Name = Text
  where 1 <= it.size <= max_name_size and is_printable(it),
    "must be 1 to 24 bytes of printable text"

pub type Comment = Text
  where 1 <= it.size <= max_comment_size and is_printable(it),
    "must be 1 to 280 bytes of printable text"

// What every request has, beside its own fields.
pub data Envelope is Json { cookie: Text }

// What marks a datagram as a request, however wrong the rest of it is.
pub data Heading { kind: RequestKind, cookie: Text, seq: Number }

pub Heading is Json { kind as "type" }

pub type RequestKind = join | leave | report | play | pause | seek | skip | react

pub type Request =
  | join(Join)
  | leave(Caller)
  | report(FromViewer<Report>)
  | play(Caller)
  | pause(Caller)
  | seek(FromViewer<Seek>)
  | skip(FromViewer<Skip>)
  | react(FromViewer<React>)

pub Request is Json { tag = :member("type") }

// Without a party's code, this opens a new party. A join that's repeated byte for byte gets the
// same seat while that lasts, so a player that wants a second one picks a new `seq`.
pub data Join { seq: Seq, party: Text?, name: Name, length: Position, inserts: Inserts = [] }

pub type Inserts = List<Insert> where it.size <= max_inserts

// Who is asking. A player numbers its requests in `seq`, so that a repeated one is recognized.
pub data Caller { party: Text, token: Text, seq: Seq }

pub type Seq = Int where 1 <= it <= 1 << 53

pub data FromViewer<T> { caller: Flat<Caller>, body: Flat<T> }

pub type Speed = Int where 0 <= it <= 4000  // in thousandths, and 0 when stopped

pub data Report {
  clock: Reading,
  position: Position,
  speed: Speed,
  buffered: Position,       // how much is loaded after the position
  stamp: Reading,           // from the latest reply that had one
  heard_at: Reading,        // the player's clock when that reply arrived
  got: Ids = [],            // the reactions in that reply
  watched: Starts = [],     // the movable breaks that it has played through
  early: Position? = none,  // where it is in an early break, which `speed` and `buffered` describe
}

pub type Starts = List<Position> where it.size <= max_inserts

pub type Id = Int where -8000 <= it <= 1 << 56  // negative for a reaction before the story

pub type Ids = List<Id> where it.size <= max_acknowledged

// `seen` is the latest stamp that the player had when the button was pressed.
pub data Seek { position: Position, seen: Reading }

pub data Skip { by: Distance, seen: Reading }

pub type Distance = Int where -day <= it <= day  // in the story, and negative to go back

pub data React { position: Position, text: Comment }

pub type Reply =
  | welcome(Welcome)
  | status(Status)
  | done(Done)
  | refused(Refused)
  | retry(Retry)
  | invalid(Invalid)

pub Reply is Json { tag = :member("type") }

// A stamp is a reading of the server's clock.
pub data Welcome { seq: Seq, party: Text, token: Text, stamp: Int }

pub data Status {
  seq: Seq,
  stamp: Int,
  group: GroupState,
  moment: Int,
  waiting_for: Name?,
  order: Order,
  reactions: List<Reaction>,
}

// `position` is where the moment is in the copy of the viewer who is sent this. The moment -1 is
// before the story, at position 0.
pub data Reaction is Json { id: Id, from: Name, moment: Int, position: Int, text: Comment }

pub type GroupState = paused | holding | playing | ended

pub data Done { seq: Seq }

// The request has to be sent again with this cookie.
pub data Retry { cookie: Text }

pub data Invalid { detail: Text }

pub data Refused { reason: Refusal, seq: Seq }

pub type Refusal =
  | no_such_party
  | party_full
  | server_full
  | too_many_parties
  | bad_inserts
  | different_story
  | not_joined
  | stale
  | bad_stamp
  | bad_position
  | overtaken
  | too_many_reactions
  | no_such_reaction

pub fn Request.seq(self) -> Seq {
  match self {
    :join(join) => join.seq
    :report(request) => request.caller.value.seq
    :seek(request) => request.caller.value.seq
    :skip(request) => request.caller.value.seq
    :react(request) => request.caller.value.seq
    :leave(caller) | :play(caller) | :pause(caller) => caller.seq
  }
}

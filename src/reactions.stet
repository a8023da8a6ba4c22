// A party's reactions, and which of them a viewer is due.
//
// A reaction is offered in each status until its viewer acknowledges it, so a lost datagram loses
// none. The lists are Frozen because every request copies its party, and few requests change them.
import json
import ./edition { Edition, Position }
import ./wire { Comment, Name, Reaction, Refusal }

const max_reactions = 8000

// This keeps a status small enough for any network to carry in one packet.
const max_bytes_per_status = 900

type Entry { id: Size, from: Name, moment: Int, text: Comment }

// Only `due` lets a reaction out.
pub type Reactions {
  entries: Frozen<List<Frozen<Entry>>>,  // the oldest first
  places: Frozen<Map<Size, Size>>,       // where each id is in `entries`
}
  // No two reactions have the same id.
  claim every place, entry in @entries.value { @places.value.get(entry.id) == place }
  claim every id, place in @places.value { @entries.value.get(place)?.id == id }
  claim @entries.value.size <= 8000
  claim every entry in @entries.value {
    0 <= entry.id - entry.moment * 8000 < count_at(@entries.value, entry.moment)
  }

spec fn count_at(entries: [Frozen<Entry>], moment: Int) -> Int {
  entries.count(entry => entry.moment == moment)
}

// Which places in the list one viewer has acknowledged.
pub type Received { flags: Frozen<List<Bool>> }

pub fn Reactions.new() -> Reactions {
  Reactions { entries: Frozen.of([]), places: Frozen.of(Map()) }
}

pub fn Received.new() -> Received { Received { flags: Frozen.of([]) } }

fn Received.has(self, place: Int) -> Bool { @flags.value.get(place) == true }

// The moment just after an insert hasn't been shown while the insert is still playing. So this is
// -1 during a recap at the very start.
fn last_shown(edition: Edition, position: Position) -> Int {
  edition.moment_at(position) - if edition.insert_at(position) is none { 0 } else { 1 }
}

pub spec fn has_reached(edition: Edition, position: Position, moment: Int) -> Bool {
  moment < edition.story_before(position)
    or (moment == edition.story_before(position) and edition.is_story(position))
}

// A reaction's own moment is the last that its author has been shown.
pub fn own_moment(edition: Edition, position: Position) -> Int {
  claim result == 0 or has_reached(edition, position, result)
  claim result >= 0 and not has_reached(edition, position, result + 1)

  max(last_shown(edition, position), 0)
}

pub spec fn Reactions.moments(self) -> [Int] { @entries.value.map(entry => entry.moment) }

pub spec fn Reactions.moment_of(self, id: Size) -> Int? {
  @entries.value.get(try @places.value.get(id))?.moment
}

// Each moment has its own run of ids. If one counter numbered them all, the gaps would tell a
// viewer how much has been said about what's to come.
pub fn Reactions.add(edit self, from: Name, moment: Int, text: Comment) {
  place = @entries.value.size
  if place >= max_reactions { fail Refusal.too_many_reactions }
  id = moment * max_reactions + @entries.value.count(entry => entry.moment == moment)
  entry = Frozen.of(Entry { id, from, moment, text })
  @entries.edit_value(entries => entries.push(entry))
  @places.edit_value(places => places.set(id, place))
}

// An id from beyond `position` is never refused, since that would say whether it exists. It still
// counts, because a player may jump back before it acknowledges what it was sent.
pub fn Received.acknowledge(
  edit self,
  ids: [Size],
  reactions: Reactions,
  edition: Edition,
  position: Position,
) {
  for id in ids {
    if reactions.places.value.get(id) is some(place) {
      @mark(place, reactions.entries.value.size)
    } else if id / max_reactions <= last_shown(edition, position) {
      fail Refusal.no_such_reaction
    }
  }
}

fn Received.mark(edit self, place: Size, count: Size) {
  if @has(place) { return }
  @flags.edit_value(flags => {
    flags.grow_to(count, false)
    flags[place] = true
  })
}

// The newest come first, so that a latecomer's backlog doesn't delay what's being said now.
pub fn Reactions.due(
  self,
  received: Received,
  edition: Edition,
  position: Position,
) -> List<Reaction> {
  claim every reaction in result { has_reached(edition, position, reaction.moment) }

  reached = last_shown(edition, position)
  var due = List<Reaction>(), room = max_bytes_per_status
  for place, entry in reverse @entries.value {
    if received.has(place) or entry.moment > reached { continue }
    reaction = Reaction {
      id: entry.id,
      from: entry.from,
      moment: entry.moment,
      position: edition.position_of(entry.moment),
      text: entry.text,
    }

    room -= json.encode(reaction).size + 1
    if room < 0 { break }
    due.push(reaction)
  }

  due
}

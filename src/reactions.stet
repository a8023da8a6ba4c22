// A party's reactions, and which of them a viewer is due.
//
// A reaction is offered in each status until its viewer acknowledges it, so a lost datagram loses
// none. The lists are Frozen because every request copies its party, and few requests change them.
import json
import ./edition { Edition, Position }
import ./wire { Comment, Name, Reaction, Refusal }

const max_reactions = 8000

// This keeps a status small enough for any network to carry in one packet.
const max_bytes_per_status = 900

type Entry { from: Name, moment: Int, text: Comment }

// A reaction's id is its place in the list. Only `due` lets one out.
pub type Reactions { entries: Frozen<List<Frozen<Entry>>> }

// Which ids one viewer has acknowledged.
pub type Received { flags: Frozen<List<Bool>> }

pub fn Reactions.new() -> Reactions { Reactions { entries: Frozen.of([]) } }

pub fn Received.new() -> Received { Received { flags: Frozen.of([]) } }

fn Received.has(self, id: Int) -> Bool { @flags.value.get(id) == true }

// The moment just after an insert hasn't been shown while the insert is still playing. So this is
// -1 during a recap at the very start.
fn last_shown(edition: Edition, position: Position) -> Int {
  edition.moment_at(position) - if edition.insert_at(position) is none { 0 } else { 1 }
}

pub spec fn has_reached(edition: Edition, position: Position, moment: Int) -> Bool {
  moment < edition.story_before(position)
    or (moment == edition.story_before(position) and edition.is_story(position))
}

// A reaction's own moment is the last that its author has been shown.
pub fn own_moment(edition: Edition, position: Position) -> Int {
  claim result == 0 or has_reached(edition, position, result)
  claim result >= 0 and not has_reached(edition, position, result + 1)

  max(last_shown(edition, position), 0)
}

pub spec fn Reactions.moments(self) -> [Int] { @entries.value.map(entry => entry.moment) }

pub fn Reactions.add(edit self, from: Name, moment: Int, text: Comment) {
  if @entries.value.size >= max_reactions { fail Refusal.too_many_reactions }
  entry = Frozen.of(Entry { from, moment, text })
  @entries.edit_value(entries => entries.push(entry))
}

pub fn Received.acknowledge(edit self, ids: [Size], reactions: Reactions) {
  count = reactions.entries.value.size
  for id in ids {
    if id >= count { fail Refusal.no_such_reaction }
    if @has(id) { continue }
    @flags.edit_value(flags => {
      flags.grow_to(count, false)
      flags[id] = true
    })
  }
}

// The newest come first, so that a latecomer's backlog doesn't delay what's being said now.
pub fn Reactions.due(
  self,
  received: Received,
  edition: Edition,
  position: Position,
) -> List<Reaction> {
  claim every reaction in result { has_reached(edition, position, reaction.moment) }

  reached = last_shown(edition, position)
  var due = List<Reaction>(), room = max_bytes_per_status
  for id, entry in reverse @entries.value {
    if received.has(id) or entry.moment > reached { continue }
    reaction = Reaction {
      id,
      from: entry.from,
      moment: entry.moment,
      position: edition.position_of(entry.moment),
      text: entry.text,
    }

    room -= json.encode(reaction).size + 1
    if room < 0 { break }
    due.push(reaction)
  }

  due
}

// A party's reactions, and which of them a viewer is due.
//
// A reaction is offered in each status until its viewer acknowledges it, so a lost datagram loses
// none. The lists are Frozen because every request copies its party, and few requests change them.
part proofs/reactions

import bitset { BitSet }
import json
import ./edition { Edition, Position, only_story_counts }
import ./wire { Comment, Id, Name, Reaction, Refusal }

const max_reactions = 8000

// Everyone has reached this moment, even in an insert that opens their copy.
const before_story = -1

// This keeps a status small enough for any network to carry in one packet.
const max_bytes_per_status = 900
const max_per_status = 16  // No more would fit, even of the shortest.

pub type Entry { id: Id, from: Name, moment: Int, text: Comment }

// The oldest come first. Only `due` lets a reaction out.
pub type Reactions { entries: Frozen<List<Frozen<Entry>>> }
  // No two reactions have the same id.
  claim every i, a in @entries.value {
    every j, b in @entries.value { i == j or a.id != b.id }
  }

  // Each moment's ids are used in order.
  claim @entries.value.size <= 8000
  claim every entry in @entries.value {
    0 <= entry.id - entry.moment * 8000 < count_at(@entries.value, entry.moment)
  }
  claim every id: Id {
    if id.floor_mod(8000) < count_at(@entries.value, id.floor_div(8000)) {
      any entry in @entries.value { entry.id == id }
    }
  }

spec fn count_at(entries: [Frozen<Entry>], moment: Int) -> Int {
  entries.count(entry => entry.moment == moment)
}

// Which places in the list one viewer has acknowledged. This has to stay small, since it grows even
// when memory is low.
pub type Received { places: Frozen<BitSet> }

pub fn Reactions.new() -> Reactions { Reactions { entries: Frozen.of([]) } }

pub fn Received.new() -> Received { Received { places: Frozen.of(BitSet()) } }

fn Received.has(self, place: Int) -> Bool { @places.value.has(place) }

// A proof's lists have no limit, so its places needn't fit in an Int.
spec fn Received.is_marked(self, place: Int) -> Bool {
  0 <= place < 8000 and @places.value.has(place)
}

// The moment just after an insert hasn't been shown while the insert is still playing. So this is
// -1 during a recap at the very start.
pub fn last_shown(edition: Edition, position: Position) -> Int {
  edition.moment_at(position) - if edition.insert_at(position) is none { 0 } else { 1 }
}

pub spec fn has_reached(edition: Edition, position: Position, moment: Int) -> Bool {
  moment < edition.story_before(position)
    or (moment == edition.story_before(position) and edition.is_story(position))
}

// The latest moment that has been reached.
pub spec fn reach(edition: Edition, position: Position) -> Int {
  claim every moment: Int { has_reached(edition, position, moment) == (moment <= result) }

  edition.story_before(position) - if edition.is_story(position) { 0 } else { 1 }
}

// Playing on, even through a break, never takes back what has been reached.
pub proof fn stays_reached(edition: Edition, from: Position, to: Position) {
  require from <= to
  claim reach(edition, from) <= reach(edition, to)

  if from < to {
    stays_reached(edition, from, to - 1)
    only_story_counts(edition, to - 1)
  }
}

// A reaction's own moment is the last that its author has been shown.
pub fn own_moment(edition: Edition, position: Position) -> Int {
  claim result == 0 or has_reached(edition, position, result)
  claim result >= 0 and not has_reached(edition, position, result + 1)

  max(last_shown(edition, position), 0)
}

pub spec fn Reactions.moments(self) -> [Int] { @entries.value.map(entry => entry.moment) }

// Says that one reaction has been added to `before`, and that the others are as they were.
pub spec fn Reactions.adds(self, before: Reactions, from: Name, text: Comment) -> Bool {
  @entries.value.last() is some(entry)
    and @entries.value == before.entries.value + [entry]
    and entry.from == from
    and entry.text == text
}

// Says that `after` is `before` with one more reaction, which has its moment's next id.
pub spec fn is_added_at(before: Reactions, after: Reactions, moment: Int) -> Bool {
  after.entries.value.last() is some(entry)
    and after.entries.value == before.entries.value + [entry]
    and entry.moment == moment
    and entry.id == moment * 8000 + count_at(before.entries.value, moment)
}

pub spec fn Reactions.moment_of(self, id: Id) -> Int? {
  @entries.value.first_where(entry => entry.id == id)?.moment
}

// Each moment has its own run of ids. If one counter numbered them all, the gaps would tell a
// viewer how much has been said about what's to come.
pub fn Reactions.add(edit self, from: Name, moment: Int, text: Comment) {
  if @entries.value.size >= max_reactions { fail Refusal.too_many_reactions }
  id = moment * max_reactions + @entries.value.count(entry => entry.moment == moment)
  entry = Frozen.of(Entry { id, from, moment, text })
  @entries.edit_value(entries => entries.push(entry))
}

// Says that nothing has been acknowledged before it was said.
pub spec fn Reactions.covers(self, received: Received) -> Bool {
  every place: Size { place < @entries.value.size or not received.has(place) }
}

pub spec fn Reactions.acknowledges(self, before: Received, after: Received, ids: [Id]) -> Bool {
  every place, entry in @entries.value {
    after.has(place) == (before.has(place) or ids.has(entry.id))
  }
}

pub spec fn Reactions.is_unknown(self, id: Id, reach: Int) -> Bool {
  id.floor_div(8000) <= reach and id.floor_mod(8000) >= count_at(@entries.value, id.floor_div(8000))
}

// An id from beyond `position` is never refused, since that would say whether it exists. It still
// counts, because a player may jump back before it acknowledges what it was sent.
pub fn Received.acknowledge(
  edit self,
  ids: [Id],
  reactions: Reactions,
  edition: Edition,
  position: Position,
) {
  proved require reactions.covers(self)
  claim reactions.covers(self)

  claim fails == any id in ids { reactions.is_unknown(id, reach(edition, position)) }
  claim if fails { fails :no_such_reaction }

  // Just the reactions that are named stop being owed.
  claim if succeeds { reactions.acknowledges(old self, self, ids) }

  var missing = Set.of(ids)
  for place, entry in reverse reactions.entries.value {
    invariant reactions.covers(self)
    invariant every id: Id {
      missing.has(id)
        == (ids.has(id) and every i in place..reactions.entries.value.size {
          reactions.entries.value[i].id != id
        })
    }

    invariant every i, it in reactions.entries.value {
      @has(i) == ((old self).has(i) or (i >= place and ids.has(it.id)))
    }

    if missing.is_empty() { return }
    if missing.swap_remove(entry.id) { @mark(place) }
  }

  if missing.any(id => id.floor_div(max_reactions) <= last_shown(edition, position)) {
    fail Refusal.no_such_reaction
  }
}

fn Received.mark(edit self, place: Size) {
  if not @has(place) { _ = @places.edit_value(places => places.add(place)) }
}

// What a viewer has reached and not yet acknowledged, with the newest first.
pub spec fn Reactions.owed(self, received: Received, reach: Int) -> [Frozen<Entry>] {
  owed_from(@entries.value, received, reach, 0)
}

spec fn owed_from(
  entries: [Frozen<Entry>],
  received: Received,
  reach: Int,
  first: Int,
) -> [Frozen<Entry>] {
  decreases entries.size - first
  claim every entry in result { entry.moment <= reach and entries.has(entry) }

  // None is left out.
  claim every place, entry in entries {
    if 0 <= first <= place and entry.moment <= reach and not received.is_marked(place) {
      result.has(entry)
    }
  }

  // The newest comes first.
  claim if entries.last() is some(last)
      and 0 <= first < entries.size
      and last.moment <= reach
      and not received.is_marked(entries.size - 1) {
    result.first() == last
  }

  entry = entries.get(first) else return []
  newer = owed_from(entries, received, reach, first + 1)
  if entry.moment <= reach and not received.is_marked(first) { newer + [entry] } else { newer }
}

// Says that `sent` is the start of what's `owed`, as it was said, and is empty only if that is.
pub spec fn delivers(sent: [Reaction], owed: [Frozen<Entry>], edition: Edition) -> Bool {
  min(owed.size, 1) <= sent.size <= owed.size and every i, reaction in sent {
    reaction.id == owed[i].id
      and reaction.from == owed[i].from
      and reaction.text == owed[i].text
      and reaction.moment == owed[i].moment
      and if reaction.moment == -1 {
        reaction.position == 0
      } else {
        edition.story_before(reaction.position) == reaction.moment
      }
  }
}

// The newest come first, so that a latecomer's backlog doesn't delay what's being said now.
pub fn Reactions.due(
  self,
  received: Received,
  edition: Edition,
  position: Position,
) -> List<Reaction> {
  claim every reaction in result { has_reached(edition, position, reaction.moment) }
  claim every reaction in result { @moment_of(reaction.id) == reaction.moment }
  claim delivers(result, @owed(received, reach(edition, position)), edition)

  pack(@newest_owed(received, last_shown(edition, position)), edition)
}

fn Reactions.newest_owed(self, received: Received, reach: Int) -> List<Frozen<Entry>> {
  claim result == @owed(received, reach)[..min(@owed(received, reach).size, max_per_status)]

  var owed = List<Frozen<Entry>>()
  for place, entry in reverse @entries.value {
    invariant owed == owed_from(@entries.value, received, reach, place)
      and owed.size < max_per_status

    if received.has(place) or entry.moment > reach { continue }
    owed.push(entry)
    if owed.size == max_per_status {
      proof newer_come_first(@entries.value, received, reach, place)
      break
    }
  }

  owed
}

proof fn newer_come_first(entries: [Frozen<Entry>], received: Received, reach: Int, first: Int) {
  require 0 <= first <= entries.size
  claim owed_from(entries, received, reach, first)
    .is_prefix_of(owed_from(entries, received, reach, 0))

  if first > 0 { newer_come_first(entries, received, reach, first - 1) }
}

// Takes as many as fit in a status. The first always does, so it can't hold up the rest.
fn pack(entries: [Frozen<Entry>], edition: Edition) -> List<Reaction> {
  claim delivers(result, entries, edition)

  var packed = List<Reaction>(), room = max_bytes_per_status
  for entry in entries {
    reaction = Reaction {
      id: entry.id,
      from: entry.from,
      moment: entry.moment,
      position: if entry.moment == before_story { 0 } else { edition.position_of(entry.moment) },
      text: entry.text,
    }

    room -= json.encode(reaction).size + 1
    if room < 0 and not packed.is_empty() { break }
    packed.push(reaction)
  }

  packed
}

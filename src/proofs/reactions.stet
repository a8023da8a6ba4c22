// Why a viewer can't tell two lists of reactions apart if they differ only after a `horizon`, which
// is a moment that the viewer hasn't passed.
part of reactions

// Up to the horizon, the same reactions are owed, and each moment has as many as in the other list.
pub spec fn agree(
  a: Reactions,
  got_a: Received,
  b: Reactions,
  got_b: Received,
  horizon: Int,
) -> Bool {
  a.owed(got_a, horizon) == b.owed(got_b, horizon) and every moment: Int {
    moment > horizon or count_at(a.entries.value, moment) == count_at(b.entries.value, moment)
  }
}

proof fn owed_after_adding(
  entries: [Frozen<Entry>],
  entry: Frozen<Entry>,
  got: Received,
  horizon: Int,
  first: Int,
) {
  require 0 <= first <= entries.size, not got.is_marked(entries.size)
  decreases entries.size - first
  claim owed_from(entries + [entry], got, horizon, first)
    == (if entry.moment <= horizon { [entry] } else { [] })
      + owed_from(entries, got, horizon, first)

  if first < entries.size { owed_after_adding(entries, entry, got, horizon, first + 1) }
}

proof fn owed_after_acknowledging(
  reactions: Reactions,
  before: Received,
  after: Received,
  ids: [Id],
  horizon: Int,
  first: Int,
) {
  require 0 <= first <= reactions.entries.value.size, reactions.acknowledges(before, after, ids)
  decreases reactions.entries.value.size - first
  claim owed_from(reactions.entries.value, after, horizon, first)
    == owed_from(reactions.entries.value, before, horizon, first)
      .filter(entry => not ids.has(entry.id))

  if first < reactions.entries.value.size {
    owed_after_acknowledging(reactions, before, after, ids, horizon, first + 1)
  }
}

proof fn owed_earlier(
  entries: [Frozen<Entry>],
  got: Received,
  reach: Int,
  horizon: Int,
  first: Int,
) {
  require 0 <= first <= entries.size, reach <= horizon
  decreases entries.size - first
  claim owed_from(entries, got, reach, first)
    == owed_from(entries, got, horizon, first).filter(entry => entry.moment <= reach)

  if first < entries.size { owed_earlier(entries, got, reach, horizon, first + 1) }
}

pub proof fn agree_after_acknowledging(
  a: Reactions,
  got_a: Received,
  now_a: Received,
  b: Reactions,
  got_b: Received,
  now_b: Received,
  ids: [Id],
  horizon: Int,
) {
  claim if agree(a, got_a, b, got_b, horizon)
      and a.acknowledges(got_a, now_a, ids)
      and b.acknowledges(got_b, now_b, ids) {
    agree(a, now_a, b, now_b, horizon)
  }

  if a.acknowledges(got_a, now_a, ids) and b.acknowledges(got_b, now_b, ids) {
    owed_after_acknowledging(a, got_a, now_a, ids, horizon, 0)
    owed_after_acknowledging(b, got_b, now_b, ids, horizon, 0)
  }
}

pub proof fn same_are_owed(
  a: Reactions,
  got_a: Received,
  b: Reactions,
  got_b: Received,
  reach: Int,
  horizon: Int,
) {
  claim if agree(a, got_a, b, got_b, horizon) and reach <= horizon {
    a.owed(got_a, reach) == b.owed(got_b, reach)
  }

  if reach <= horizon {
    owed_earlier(a.entries.value, got_a, reach, horizon, 0)
    owed_earlier(b.entries.value, got_b, reach, horizon, 0)
  }
}

pub proof fn same_are_due(
  a: Reactions,
  got_a: Received,
  b: Reactions,
  got_b: Received,
  edition: Edition,
  position: Position,
) {
  require a.owed(got_a, reach(edition, position)) == b.owed(got_b, reach(edition, position))
  claim if a.due(got_a, edition, position) returns due_a
      and b.due(got_b, edition, position) returns due_b {
    due_a == due_b
  }
}

pub proof fn agree_after_adding_unseen(
  before: Reactions,
  after: Reactions,
  got: Received,
  moment: Int,
  horizon: Int,
) {
  require before.covers(got), is_added_at(before, after, moment), moment > horizon
  claim agree(before, got, after, got, horizon)

  owed_after_adding(
    before.entries.value,
    after.entries.value[before.entries.value.size],
    got,
    horizon,
    0,
  )
}

pub proof fn agree_after_adding_to_both(
  a: Reactions,
  now_a: Reactions,
  got_a: Received,
  b: Reactions,
  now_b: Reactions,
  got_b: Received,
  from: Name,
  text: Comment,
  moment: Int,
  horizon: Int,
) {
  require a.covers(got_a), is_added_at(a, now_a, moment), now_a.adds(a, from, text)
  require b.covers(got_b), is_added_at(b, now_b, moment), now_b.adds(b, from, text)
  require agree(a, got_a, b, got_b, horizon)
  claim agree(now_a, got_a, now_b, got_b, horizon)

  owed_after_adding(a.entries.value, now_a.entries.value[a.entries.value.size], got_a, horizon, 0)
  owed_after_adding(b.entries.value, now_b.entries.value[b.entries.value.size], got_b, horizon, 0)
}

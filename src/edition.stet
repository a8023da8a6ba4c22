// Maps one viewer's copy of the film onto the story that all the copies share.
//
// A *position* counts milliseconds of a copy, and a *moment* counts milliseconds of the story. They
// differ by the recaps and breaks that have been inserted before that point.

pub const day = 86_400_000

pub type Position = Int where 0 <= it <= day

// A recap or a break, which takes up the positions `from..to`. A movable break may be watched
// before the story gets to it.
pub data Insert { from: Position, to: Position, skippable: Bool, movable: Bool = false }

// Here, an insert that's both movable and skippable is a break that has been watched.
pub type Edition { pub readonly length: Position, inserts: List<Insert> }
  claim are_in_order(@inserts), every insert in @inserts { insert.to <= @length }

spec fn are_in_order(inserts: [Insert]) -> Bool {
  (every insert in inserts { insert.from < insert.to }) and every i in 0..inserts.size {
    every j in i + 1..inserts.size { inserts[i].to <= inserts[j].from }
  }
}

// Returns none unless the inserts are in order, apart, not empty and inside the copy.
pub fn Edition.of(length: Position, inserts: [Insert]) -> Edition? {
  claim (result is not none)
    == (are_in_order(inserts) and every insert in inserts { insert.to <= length })
  claim if result is some(edition) {
    edition.length == length
      and edition.inserts.size == inserts.size
      and every i, given in inserts {
        edition.inserts[i] == Insert { ..given, movable: given.movable and not given.skippable }
      }
  }

  var end = 0
  for insert in inserts {
    if not (end <= insert.from < insert.to <= length) { return none }
    end = insert.to
  }

  // `movable` means nothing on an insert that could always be skipped.
  Edition { length, inserts: inserts.map(it => Insert { ..it, movable: it.may_be_taken_early() }) }
}

pub fn Insert.may_be_taken_early(self) -> Bool { @movable and not @skippable }

// This stays true once the break has been watched.
pub fn Edition.begins_movable_break(self, position: Position) -> Bool {
  @inserts.any(insert => insert.movable and insert.from == position)
}

pub spec fn Edition.has_unwatched(self, insert: Insert) -> Bool {
  @inserts.has(insert) and insert.movable and not insert.skippable
}

// Says that this position is in a movable break that has been watched.
pub spec fn Edition.has_watched(self, position: Int) -> Bool {
  any insert in @inserts {
    insert.movable and insert.skippable and insert.from <= position < insert.to
  }
}

pub fn Edition.next_unwatched(self, position: Position) -> Insert? {
  claim if result is some(next) { @has_unwatched(next) and next.from > position }
  claim every insert in @inserts {
    if @has_unwatched(insert) and insert.from > position {
      result is some(next) and next.from <= insert.from
    }
  }

  // None of it is story, and none of it has been watched.
  claim if result is some(next) {
    every shown in next.from..next.to { not @is_story(shown) and not @has_watched(shown) }
  }

  @inserts.first_where(insert => insert.from > position and insert.may_be_taken_early())
}

// Says that this is `was`, but for movable breaks that have been watched since.
pub spec fn Edition.follows(self, was: Edition) -> Bool {
  @length == was.length and @inserts.size == was.inserts.size and every i, insert in was.inserts {
    @inserts[i] == insert or insert.movable and @inserts[i] == Insert { ..insert, skippable: true }
  }
}

// Says that it's just those that begin at `starts`.
pub spec fn Edition.is_after_watching(self, was: Edition, starts: [Position]) -> Bool {
  @follows(was) and every i, insert in was.inserts {
    @inserts[i].skippable == (insert.skippable or insert.movable and starts.has(insert.from))
  }
}

// The movable breaks that begin at these positions may be skipped from now on.
pub fn Edition.mark_watched(edit self, starts: [Position]) {
  claim @is_after_watching(old self, starts)
  claim every position: Int {
    @story_before(position) == (old self).story_before(position)
      and @is_story(position) == (old self).is_story(position)
  }

  for edit insert in @inserts {
    if insert.movable and starts.has(insert.from) { insert.skippable = true }
  }
}

// A break that has been watched stays so, and is never again one that has to be sat through.
pub proof fn stays_watched(was: Edition, edition: Edition, position: Int) {
  require edition.follows(was), was.has_watched(position)
  claim edition.has_watched(position) and edition.may_skip(position)
}

pub fn Edition.insert_at(self, position: Int) -> Insert? {
  claim (result is none) == @is_story(position)
  claim every insert in @inserts { (result == insert) == (insert.from <= position < insert.to) }

  @inserts.first_where(insert => insert.from <= position < insert.to)
}

pub spec fn Edition.is_story(self, position: Int) -> Bool {
  every insert in @inserts { not (insert.from <= position < insert.to) }
}

// How much is left of an insert that can't be skipped, if this position is in one.
pub spec fn Edition.break_left(self, position: Int) -> Int? {
  insert = try @inserts.first_where(it => it.from <= position < it.to and not it.skippable)
  insert.to - position
}

pub spec fn Edition.may_skip(self, position: Int) -> Bool {
  not @is_story(position) and @break_left(position) is none
}

spec fn inserted_before(inserts: [Insert], position: Int) -> Int {
  last = inserts.last() else return 0
  inserted_before(inserts[..inserts.size - 1], position)
    + max(min(position, last.to) - last.from, 0)
}

pub spec fn Edition.story_before(self, position: Int) -> Int {
  position - inserted_before(@inserts, position)
}

// How much of the story comes before this position. It stands still during an insert.
pub fn Edition.moment_at(self, position: Position) -> Int {
  claim result == @story_before(position)

  var moment = Int(position)
  for insert in @inserts {
    if insert.from < position { moment -= min(position, insert.to) - insert.from }
  }

  moment
}

pub fn Edition.story_length(self) -> Int { @moment_at(@length) }

// Where the copy shows this moment, which is after any insert that comes just before it.
pub fn Edition.position_of(self, moment: Int) -> Int {
  claim @is_story(result) and @story_before(result) == moment

  var position = moment
  for at, insert in @inserts {
    if insert.from <= position {
      proof same_when_past(@inserts[..at], position, position + insert.to - insert.from)
      position += insert.to - insert.from
    }
  }

  position
}

proof fn same_when_past(inserts: [Insert], a: Int, b: Int) {
  require every insert in inserts { insert.to <= a and insert.to <= b }
  claim inserted_before(inserts, a) == inserted_before(inserts, b)

  if inserts.size > 0 { same_when_past(inserts[..inserts.size - 1], a, b) }
}

// The first position from here on that isn't in a skippable insert.
pub fn Edition.skip_from(self, position: Position) -> Position {
  claim position <= result <= max(position, @length) and not @may_skip(result)
  claim every passed in position..result { @may_skip(passed) }
  claim @story_before(result) == @story_before(position)

  var end = position
  for insert in @inserts {
    if insert.skippable and insert.from <= end < insert.to { end = insert.to }
  }

  proof stands_still(self, position, end)
  end
}

proof fn stands_still(edition: Edition, from: Position, to: Position) {
  require from <= to, every position in from..to { not edition.is_story(position) }
  claim edition.story_before(to) == edition.story_before(from)

  if from < to {
    stands_still(edition, from, to - 1)
    only_story_counts(edition, to - 1)
  }
}

// Each millisecond of a copy moves the story on by one, unless it's part of an insert.
pub proof fn only_story_counts(edition: Edition, position: Position) {
  require position < day
  claim edition.story_before(0) == 0
  claim edition.story_before(position + 1) - edition.story_before(position)
    == if edition.is_story(position) { 1 } else { 0 }

  count_one_more(edition.inserts, position)
}

proof fn count_one_more(inserts: [Insert], position: Int) {
  require are_in_order(inserts)
  claim inserted_before(inserts, 0) == 0
  claim inserted_before(inserts, position + 1) - inserted_before(inserts, position)
    == if any insert in inserts { insert.from <= position < insert.to } { 1 } else { 0 }

  if inserts.size > 0 { count_one_more(inserts[..inserts.size - 1], position) }
}

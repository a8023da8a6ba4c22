fn ad(from: Position, to: Position) -> Insert { Insert { from, to, skippable: false } }

test "a recap and a break push the story back" {
  edition = Edition.of(100, [ad(0, 10), ad(40, 60)]) else panic("it's valid")
  expect edition.story_length() == 70
  expect [0, 10, 39, 40, 59, 60, 61].map(at => edition.moment_at(at)) == [0, 0, 29, 30, 30, 30, 31]
  expect [0, 29, 30, 70].map(moment => edition.position_of(moment)) == [10, 39, 60, 100]
}

test "inserts have to be in order, apart, not empty and inside the copy" {
  expect Edition.of(100, [ad(40, 60), ad(0, 10)]) is none
  expect Edition.of(100, [ad(0, 10), ad(9, 20)]) is none
  expect Edition.of(100, [ad(10, 10)]) is none
  expect Edition.of(100, [ad(90, 101)]) is none
  expect Edition.of(100, [ad(0, 10), ad(10, 20), ad(90, 100)]) is not none
}

// The model is the copy itself, a millisecond at a time, with true for those that are story.
test "the map agrees with counting frames" (frames: List<Bool>) {
  var inserts = List<Insert>()
  for position, is_story in frames {
    if not is_story { inserts.push(ad(position, position + 1)) }
  }

  edition = Edition.of(frames.size, inserts) else panic("it's valid")
  for position, is_story in frames {
    moment = frames[..position].count(frame => frame)
    expect edition.moment_at(position) == moment
    expect (edition.position_of(moment) == position) == is_story
  }
}

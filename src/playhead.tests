test "the story starts after the notice, stands still in a pause, and stops at its end" {
  var playhead = Playhead(10_000)
  playhead.advance(5000)
  playhead.play()
  playhead.advance(300)
  expect playhead.moment == 0

  playhead.play()
  playhead.advance(1200)
  expect playhead.moment == 1000

  playhead.pause()
  playhead.advance(5000)
  expect playhead.moment == 1000

  playhead.play()
  playhead.advance(60_000)
  expect playhead.moment == 10_000
}

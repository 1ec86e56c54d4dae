import ./helpers { follow_foreman }

const start = Moment.epoch() + 1000h

test "an hour away comes to the same as an hour of watching" {
  var watched = Game()
  for _ in 0..5 { follow_foreman(edit watched) }
  var away = Timeline { game: watched, as_of: start }
  while away.ticks_due(start + 1h) > 0 { away.advance(start + 1h) }
  watched.run(60 * ticks_a_minute)
  expect away.game == watched
}

test "ten years away are over in two slices" {
  var timeline = Timeline { game: Game(), as_of: start }
  for _ in 0..2 { timeline.advance(start + 87_600h) }
  expect timeline.as_of == start + 87_600h
}

test "part of a tick is carried over, and a clock that's put back doesn't stop the game" {
  var timeline = Timeline { game: Game(), as_of: start }
  timeline.advance(start + 400ms)
  timeline.advance(start + 800ms)
  expect timeline.game.ticks == 3
  timeline.advance(start - 1h)
  timeline.advance(start - 1h + 1s)
  expect timeline.game.ticks == 7
}

import ./crew { Crew }
import ./ready_made { with_crews }

test "a crew is short of hands while there's work, and idle after it" {
  var game = Game()
  expect NextMinute(game).holdup(:crew(:foxes)) == :no_hands
  game.run(5 * ticks_a_minute)
  next_minute = NextMinute(game)
  expect next_minute.holdup(:crew(:foxes)) == :no_work
  expect (next_minute.earned, next_minute.food_bill) == (0, 0)
}

test "a crew or a mule that no food reaches is hungry" {
  var game = with_crews([Crew { team: :newts, top: 4, bottom: 5, load: 6 }])
  game.stair.improve_hoist(3, :windlass)
  next_minute = NextMinute(game)
  expect next_minute.holdup(:crew(:newts)) == :no_food and next_minute.holdup(:hoist(3)) == :no_food
}

// The game that's being played, and its clock.
import ./play/game { Game, tick_time }

pub var game = Game()

task keep_time {
  loop {
    await sleep(tick_time)
    @game.tick()
  }
}

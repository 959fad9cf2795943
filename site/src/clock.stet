// Plays out the ticks and the rivals' turns between yours, at a pace that can be watched.
import ./pace
import ./rules/office { is_your_turn }
import ./session
import ./sound

const thinking_time = 300ms

live is_running = not is_your_turn(session.game) and not session.game.is_over()

task run_office {
  run while @is_running

  while @is_running {
    if session.game.waiting() is none {
      await pace.glide()
    } else {
      await pace.linger(thinking_time)
    }

    session.advance()
    if is_your_turn(session.game) { sound.ring() }
  }
}

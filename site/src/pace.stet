// How long things take on the screen, in a game and in its replay.
import storage

const tick_time = 600ms

live setting = storage.slot("fast", false)
pub live is_fast = @setting.value
live speed = if @is_fast { 3 } else { 1 }

// How much of the next tick has gone by, from 0 to 1.
pub var progress = 0.0

pub fn toggle_speed() { @setting.set(not @is_fast) }

pub fn linger(time: Duration) { await sleep(time / @speed) }

pub fn rewind() { @progress = 0.0 }

// Waits out the rest of this tick, while the canisters glide along.
pub fn glide() {
  var last_frame = await Window.next_frame()
  while @progress < 1.0 {
    now = await Window.next_frame()
    @progress += (now - last_frame) * F64(@speed) / F64(tick_time.ms())
    last_frame = now
  }

  rewind()
}

// The notice that says why a move was refused. It floats beside the tray's buttons, or at the edge
// of the window when they're out of sight.
import page
import widgets/floating { Placement, Side }
import ../rules/game { Refusal }

const reading_time = 3s

// The most room that a notice takes, in pixels.
const two_lines = 48.0

// You chose a tube before a parcel, or made a move that the rules refuse.
pub type Reason = nothing_picked | illegal(Refusal)

table wording(why: Reason) -> Str {
  :nothing_picked   => "Pick a parcel to keep first."
  :illegal(refusal) => refusal.reason
}

pub var reason: Reason? = none
var times_shown = 0

pub action show(why: Reason) {
  restart if running

  @reason = why
  @times_shown += 1
  await sleep(reading_time)
  @reason = none
}

pub fn clear() { @reason = none }

pub view Notice() {
  <div role="alert">
    // With the key, a screen reader announces the same words again.
    if @reason is some(why) { <Bubble key={@times_shown} words={wording(why)}/> }
  </div>
}

// It goes above the parcels, or else under the buttons that follow them. In a window that has no
// room there either, the panel flips into the gap between the two.
view Bubble(words: Str) {
  var fits_above = true
  live anchor = if @fits_above { ".hand" } else { ".mouths, .tray .primary" }
  live side: Side = if @fits_above { :top } else { :bottom }

  task follow_parcels {
    await page.watch_rect(".hand", box => @fits_above = box is some(hand) and hand.y >= two_lines)
  }

  // A panel stays on its side for as long as it fits there, so a new anchor needs a new panel.
  <floating.Panel
    key={@fits_above}
    id="notice"
    popup_class="notice"
    anchor={:element(@anchor)}
    placement={Placement { side: @side, align: :center, gap: 2, window_padding: 0 }}
  >
    {words}
  </floating.Panel>
}

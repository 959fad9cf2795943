import icons { Icon }
import widgets/dialog
import widgets/toasts
import ./help { Help }
import ../links
import ../pace
import ../rules/sitting { Contest }
import ../session
import ../sound
import ./words

live linked_place = if session.week is none { "office" } else { "week" }

action copy_link() {
  skip if running

  (link, place) = (links.link_to(session.contest), @linked_place)
  same = if session.week is none { "tubes and the same deal" } else { "five offices and deals" }
  if await Clipboard.write(link) {
    toasts.show("Link copied. It gives a friend the same {same}.")
  } else {
    toasts.show("Here's the link to this {place}: {link}", duration: 0s)
  }
}

action ask_to_start(next: Contest) {
  skip if running

  if session.sitting.is_unfinished() {
    if not await dialog.confirm(
      "Leave this {words.noun(session.contest)} unfinished?",
      accept: "Leave it",
      decline: "Keep playing",
    ) {
      return
    }
  }

  session.start(next)
}

pub view Toolbar() {
  var shows_help = false

  if @shows_help { <Help on.close={@shows_help = false}/> }
  <div class="toolbar">
    <button
      class="ghost share"
      data-tip="Copy a link to this {@linked_place}"
      on.click={copy_link()}
    >
      <Icon name={icons.link}/>
      if session.week is some(week) {
        "Week {week.number} · {week.day().title}"
      } else {
        "No. {session.office_number}"
      }
    </button>
    <Toggle
      label="Triple speed"
      icon={icons.fast_forward}
      is_on={pace.is_fast}
      on.click={pace.toggle_speed()}
    />
    <Toggle
      label="Sound"
      icon={if sound.is_on { icons.volume_2 } else { icons.volume_x }}
      is_on={sound.is_on}
      on.click={sound.toggle()}
    />
    <button class="ghost" on.click={@shows_help = true}>"Rules"</button>

    <div class="starters">
      <button
        class.primary={session.sitting.is_over() and session.week is none}
        on.click={ask_to_start(session.random_game())}
      >
        "New game"
      </button>
      <button
        class.primary={session.sitting.is_over() and session.week is not none}
        on.click={ask_to_start(session.random_week())}
      >
        "New week"
      </button>
    </div>
  </div>
}

view Toggle(label: Str, icon: icons.Drawing, is_on: Bool, ...button) {
  <button class="ghost icon" aria-label={label} data-tip={label} aria-pressed={is_on} ...>
    <Icon name={icon}/>
  </button>
}

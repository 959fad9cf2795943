import icons { Icon }
import widgets/dialog
import widgets/toasts
import ./help { Help }
import ../pace
import ../session
import ../sound

action copy_link() {
  skip if running

  link = session.link_to(session.office_number)
  if await Clipboard.write(link) {
    toasts.show("Link copied. It gives a friend the same tubes and the same deal.")
  } else {
    toasts.show("Here's the link to this office: {link}", duration: 0s)
  }
}

action ask_for_new_office() {
  skip if running

  if session.is_under_way {
    if not await dialog.confirm(
      "Leave this game unfinished?",
      accept: "Leave it",
      decline: "Keep playing",
    ) {
      return
    }
  }

  session.move_office()
}

pub view Toolbar() {
  var shows_help = false

  if @shows_help { <Help on.close={@shows_help = false}/> }
  <div class="toolbar">
    <button class="ghost share" data-tip="Copy a link to this office" on.click={copy_link()}>
      <Icon name={icons.link}/>"No. {session.office_number}"
    </button>
    <Toggle
      label="Triple speed"
      icon={icons.fast_forward}
      is_on={pace.is_fast}
      on.click={pace.toggle_speed()}
    />
    <Toggle
      label="Sound"
      icon={if sound.is_on { icons.volume_2 } else { icons.volume_x }}
      is_on={sound.is_on}
      on.click={sound.toggle()}
    />
    <button class="ghost" on.click={@shows_help = true}>"Rules"</button>

    <button class.primary={session.draft.is_over()} on.click={ask_for_new_office()}>
      "New game"
    </button>
  </div>
}

view Toggle(label: Str, icon: icons.Drawing, is_on: Bool, ...button) {
  <button class="ghost icon" aria-label={label} data-tip={label} aria-pressed={is_on} ...>
    <Icon name={icon}/>
  </button>
}

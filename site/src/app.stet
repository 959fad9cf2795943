import widgets/dialog
import widgets/toasts
import widgets/tooltips
import ./views/notes { Notes }
import ./views/chips
import ./rules/network { Clerk }
import ./views/shelf { Shelf }
import ./session
import ./choice
import ./clock  // Nothing calls it. The import starts its task.
import ./keys
import ./pace
import ./saving
import ./sound
import ./views/ending { Ending }
import ./views/notice { Notice }
import ./views/office_map { OfficeMap }
import ./views/question { Question }
import ./views/toolbar { Toolbar }
import ./views/tray { Tray }
import ./views/week_ending { WeekEnding }

// These cover every handler, so none that's added later can save a game without the check.
claim before saving.save() { saving.may_save returned true }
claim never uses Storage.set except [saving.save, pace.toggle_speed, sound.toggle]

view Page() {
  <main class="dark" on.keydown={keys.press(event)}>
    <header><h1>"Draft " <em>"by"</em> " Pneumatic Tube"</h1><Toolbar/></header>
    if session.game.is_over() { <Ended key={session.games_opened}/> } else { <Playing/> }
    <dialog.ConfirmDialog/>
    <Question/>
    <Notice/>
    <toasts.ToastList/>
    <tooltips.Tooltips/>
  </main>
}

view Ended() {
  if session.week is some(week) {
    <WeekEnding week={week} today={session.game}/>
  } else {
    <Ending office={session.office_number} played={session.game} plan={session.plan}>
      <button class="small" on.click={session.start_over()}>"Same deal again"</button>
    </Ending>
  }
}

view Playing() {
  live route = choice.lit_route(session.game)

  <div class="office">
    <OfficeMap
      game={session.game}
      plan={session.plan}
      progress={pace.progress}
      ledges={Clerk.all.map(clerk => chips.inferred(clerk, session.notes))}
      route={@route}
      on.aim={choice.aim(:map_pointer, value)}
      on.send={session.send(value)}
    />
    <div class="beside"><Tray/><Shelf/></div>
    <Notes/>
  </div>
}

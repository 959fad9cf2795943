import widgets/toasts
import widgets/tooltips
import ./views/shelf { Shelf }
import ./session
import ./views/office_map { OfficeMap }
import ./views/tray { Tray }

view Page() {
  <main class="dark">
    <header><h1>"Draft " <em>"by"</em> " Pneumatic Tube"</h1></header>
    <Playing/>
    <toasts.ToastList/>
    <tooltips.Tooltips/>
  </main>
}

view Playing() {
  <div class="office">
    <OfficeMap
      game={session.draft}
      plan={session.plan}
      progress={session.progress}
      route={session.aimed_route}
      on.aim={session.aim(value)}
      on.send={session.send(value)}
    />
    <div class="beside"><Tray/><Shelf/></div>
  </div>
}

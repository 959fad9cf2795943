// The end of a week's day: the table, what comes next, and the ending of any day so far.
import widgets/tabs
import ../map/floor_plan { FloorPlan }
import ../pace
import ../rules/game { Game }
import ../rules/merits { Rank, loops_after, ranks }
import ../rules/network { Clerk }
import ../rules/turns { LoopCount, Loops }
import ../rules/week { Day, Week, office_of }
import ../session
import ./ending { Ending }
import ./parcel { in_words }
import ./week_table { WeekTable }
import ./words

pub view WeekEnding(week: Week, today: Game) {
  var looked_at = week.day()
  live days = week.finished_days(today)
  live points = week.points(today)
  live game = @days[Int(@looked_at)]
  live office = office_of(week.number, @looked_at)

  fn look_at(day: Day) {
    if day == @looked_at { return }
    @looked_at = day
    pace.rewind()
  }

  <section class="panel week" aria-label="The week">
    <div class="outlook">
      if week.day().next() is some(tomorrow) {
        <h2 tabindex="-1" autofocus>"{week.day().title} is over"</h2>
        <p>{loops_ahead(tomorrow, loops_after(@points))}</p>
        <button class="primary" on.click={session.go_on()}>"On to {tomorrow.title}"</button>
      } else {
        <h2 tabindex="-1" autofocus>{who_won_week(ranks(@points))}</h2>
        <p>"The table ranks by merits, and then by total points."</p>
        <button on.click={session.start_over()}>"Same week again"</button>
      }
    </div>
    <WeekTable week={week} today={today}/>
  </section>
  <tabs.Tabs
    id="days"
    class="days"
    aria-label="Finished days"
    items={Day.all[..@days.size]}
    selected={@looked_at}
    on.select={look_at(value)}
  >
    view label(day) { {day.title} }
  </tabs.Tabs>
  <tabs.Panel id="days" class="day">
    <Ending
      key={@looked_at}
      office={@office}
      played={@game}
      plan={FloorPlan(@game.network, @office)}
      takes_focus={false}
    />
  </tabs.Panel>
}

fn loops_ahead(tomorrow: Day, loops: Loops) -> Text {
  if not loops.has(1) {
    return "All five are level, so on {tomorrow.title} all will have two loops."
  }

  "On {tomorrow.title}, {clerks_with(1, loops)} will have one loop, and {clerks_with(3, loops)} will have three."
}

fn clerks_with(count: LoopCount, loops: Loops) -> Text {
  clerks = Clerk.all.filter(clerk => loops[Int(clerk)] == count)
  in_words(clerks.map(clerk => "{words.as_object(clerk)}"))
}

fn who_won_week(rows: [Rank]) -> Text {
  winners = rows.filter(row => row.place == 1).map(row => "{row.clerk.title}")
  if winners.size > 1 { return "{in_words(winners)} share the week" }
  if rows[0].clerk == :you { "You win the week!" } else { "{winners[0]} wins the week" }
}

// The week's table, for the notebook and for a day's ending.
import fields
import extra/data_table { column }
import ../rules/game { Game }
import ../rules/merits { ranks }
import ../rules/network { Clerk }
import ../rules/week { Day, Week }
import ./portrait { Portrait }
import ./words { figure }

pub data Row { clerk: Clerk, place: Int, daily: List<Int>, merits: Int, total: Int, loops: Int }

pub Row is fields.Fields

const columns: List<data_table.Column> = [column("clerk", "Clerk", sortable: false)]
  + Day.all.map(day => column(day.name, day.short, numeric: true, has_data: false))
  + [
    column("merits", "Merits", sortable: false),
    column("total", "Total", sortable: false),
    column("loops", "Loops today", sortable: false),
  ]

pub view WeekTable(week: Week, today: Game) {
  live points = week.points(today)
  live loops = today.loops
  live rows = ranks(@points).map(rank => Row {
    clerk: rank.clerk,
    place: rank.place,
    daily: rank.daily,
    merits: rank.merits,
    total: rank.total,
    loops: @loops[Int(rank.clerk)],
  })

  live table = data_table.table(@rows, row => row.clerk.name, columns)

  <data_table.Table class="week-table" table={@table} label="The week's table" cards={false}>
    view cell(row, field) {
      match field {
        "clerk" => <span class="who">
          <span class="place">"{row.place}. "</span><Portrait clerk={row.clerk}/>{row.clerk.title}
        </span>
        "merits" => <strong class.winning={row.place == 1}>"{row.merits}"</strong>
        "total" => "{figure(row.total)}"
        "loops" => "{row.loops}"
        else => <span class="daily">{points_on(field, row)}</span>
      }
    }
  </data_table.Table>
}

fn points_on(day_name: Str, row: Row) -> Text {
  day = Day.from_name(day_name) else panic("that column isn't a day")
  if row.daily.get(Int(day)) is some(points) { figure(points) } else { "–" }
}

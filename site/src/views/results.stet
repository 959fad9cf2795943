// The final scores.
import fields
import extra/data_table { column }
import ../rules/network { Clerk }
import ../rules/standings { Standing }
import ./parcel { in_words }
import ./portrait { Portrait }
import ./words { signed }

pub data Row {
  clerk: Clerk,
  name: Text,
  place: Int,
  sets: Int,
  seals: Int,
  strays: Int,
  total: Int,
}

pub Row is fields.Fields

fn row_of(standing: Standing) -> Row {
  Standing { clerk, place, score, .. } = standing
  Row {
    clerk,
    name: clerk.title,
    place,
    sets: score.sets,
    seals: score.seals,
    strays: score.strays,
    total: score.total(),
  }
}

pub view Results(standings: [Standing], takes_focus: Bool, children: view()) {
  live columns = [
    column("name", "Clerk", sortable: false),
    column("sets", "Sets", sortable: false),
    column("seals", "Seals", sortable: false),
    column("strays", "Strays", sortable: false),
    column("total", "Total", sortable: false),
  ]
  live table = data_table.table(standings.map(row_of), row => row.name, @columns)

  <section class="panel results" aria-label="Results">
    <header>
      <h2 tabindex="-1" autofocus={takes_focus}>{who_won_game(standings)}</h2>
      children()
    </header>
    <data_table.Table table={@table} label="Final scores" cards={false}>
      view cell(row, field) {
        match field {
          "name" => <span class="who">
            <span class="place">"{row.place}. "</span><Portrait clerk={row.clerk}/>{row.name}
          </span>
          "strays" if row.strays < 0 => "{signed(row.strays)}"
          "total" => <strong class.winning={row.place == 1}>"{row.total}"</strong>
          else => "{@table.cell_text(row, field)}"
        }
      }
    </data_table.Table>
  </section>
}

fn who_won_game(standings: [Standing]) -> Text {
  winners = standings.filter(row => row.place == 1).map(row => "{row.clerk.title}")
  points = standings[0].score.total()
  if winners.size > 1 { return "{in_words(winners)} tie on {points} points" }
  if standings[0].clerk == :you { return "You win with {points} points!" }
  "{winners[0]} wins with {points} points"
}

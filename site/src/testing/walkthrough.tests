// Many of the page tests play office 1, and follow this game. Their figures were worked out by
// hand from its fifty turns.
import test_tabs { BrowserTab }
import ../rules/turns { Move }
import ./opening { open_office }
import ./playing { make_moves }

const moves: List<Move> = [
  Move { keep: :letter, lane: :short },        // A at tick 0
  Move { keep: :letter, lane: :return_loop },  // D at tick 4
  Move { keep: :letter, lane: :long },         // C at tick 5
  Move { keep: :tea, lane: :return_loop },     // E at tick 11
  Move { keep: :letter, lane: :middle },       // D at tick 13
  Move { keep: :letter, lane: :middle },       // A at tick 19
  Move { keep: :letter, lane: :middle },       // C at tick 20
  Move { keep: :tea, lane: :middle },          // E at tick 20
  Move { keep: :tea, lane: :middle },          // B at tick 27
]

// Makes the moves from `from` up to `to`, and waits for the next turn or for the end.
pub fn play(tab: BrowserTab, from: Int, to: Int) { make_moves(tab, moves[from..to]) }

pub fn after_moves(count: Int) -> BrowserTab {
  tab = open_office(1)
  play(tab, 0, count)
  tab
}

// Your notebook: where the canisters are, what's gone from them, and what that says of your rivals.
import widgets/tabs
import ../rules/network { Clerk }
import ../rules/notebook { Hunch, leanings }
import ../rules/turns { Canister }
import ../session
import ./parcel { Tokens, in_words }
import ./portrait { Portrait }
import ./week_table { WeekTable }
import ./words

table Section | title: Str {
  canisters   | "Canisters"
  clues       | "Clues"
  rivals      | "Rivals"
  week        | "Week"
}

pub table habit(clerk: Clerk) -> Str {
  :you   => ""
  :pip   => "Favors his quickest tube."
  :mabel => "Favors her slowest tube."
  :wren  => "Favors clerks with a tube back to her."
  :otto  => "Likes to send clerks what they don't collect."
}

pub view Notes() {
  var chosen = Section.canisters
  live sections = Section.all.filter(it => it != :week or session.week is not none)
  live section = if @sections.has(@chosen) { @chosen } else { Section.canisters }

  <section class="panel under" aria-label="Your notebook">
    <header>
      <h2>"Your notebook"</h2>
      <tabs.Tabs
        id="notes"
        aria-label="Notebook"
        items={@sections}
        selected={@section}
        on.select={@chosen = value}
      >
        view label(item) { {item.title} }
      </tabs.Tabs>
    </header>
    <tabs.Panel id="notes" class="page">
      match @section {
        :canisters => <ul class="across">
          for canister in Canister.all { <Whereabouts canister={canister}/> }
        </ul>
        :clues => <Clues/>
        :rivals => <ul class="across rivals">
          for clerk in Clerk.all if clerk != :you { <Rival clerk={clerk}/> }
        </ul>
        :week => if session.week is some(week) { <WeekTable week={week} today={session.game}/> }
      }
    </tabs.Panel>
  </section>
}

view Whereabouts(canister: Canister) {
  live inside = session.game.cards_at(:inside(canister)).size

  <li class="whereabouts" class.emptied={@inside == 0}>
    <div class="heading">
      <span class="tag">{canister.letter}</span>
      <strong>{words.whereabouts(canister, session.game)}</strong>
    </div>
    if @inside > 0 and session.notes.last_seen_in(canister) is some(seen) {
      <small>
        if seen.size == @inside {
          "It holds:"
        } else {
          "{@inside} of these {if @inside == 1 { "is" } else { "are" }} left:"
        }
      </small>
      <Tokens cards={seen}/>
    } else if @inside > 0 {
      <small>"It holds {@inside} unseen."</small>
    }
  </li>
}

view Clues() {
  live clues = session.notes.clues().reversed()

  if @clues.is_empty() {
    <p class="muted">
      "When a canister comes back to you, you'll see what's missing and who signed for it."
    </p>
  } else {
    <ul class="clues">
      for at, clue in @clues key at {
        <li>
          <span class="tag">{clue.canister.letter}</span>
          <span class="finding">"By tick {clue.tick}, {words.signers(clue.signers)} took"</span>
          <Tokens cards={clue.missing}/>
        </li>
      }
    </ul>
  }
}

view Rival(clerk: Clerk) {
  live parcels = session.game.cards_at(:held_by(clerk)).size

  <li class="rival">
    <div class="heading">
      <Portrait clerk={clerk}/><strong>{clerk.title}</strong><small>{habit(clerk)}</small>
    </div>
    <p class="tubes">
      "{@parcels.with_noun("parcel", "parcels")}. {words.tubes(clerk, session.game.network)}"
    </p>
    <span class="inference">{inference(leanings(session.notes.clues(), clerk))}</span>
  </li>
}

// What your clues prove or suggest about one rival's collection.
pub fn inference(hunches: [Hunch]) -> Text {
  known = hunches.filter(it => it.certain > 0).map(it => it.kind.counted(it.certain))
  guessed = hunches.filter(it => it.certain == 0).map(it => "{it.kind.many}")
  var sentences = List<Text>()
  if not known.is_empty() { sentences.push("Has at least {in_words(known)}.") }
  if not guessed.is_empty() { sentences.push("May have {in_words(guessed)}.") }
  if sentences.is_empty() { "Nothing to go on yet." } else { sentences.join(" ") }
}

import widgets/dialog
import widgets/shortcuts
import ../keys
import ../rules/merits { merits_for }
import ../rules/parcels { Kind }
import ../rules/scoring { seal_points, seal_size, stray_penalty, top_worth }
import ../rules/turns { usual_loop_count }
import ./parcel { Token, in_words }

pub view Help(on.close) {
  <dialog.Dialog class="help" aria-label="How to play" on.close={on.close()}>
    <h2 tabindex="-1" autofocus>"How to play"</h2>
    <p>
      "Five clerks share five canisters of ten parcels. When one reaches you, "
      <strong>"keep one parcel and send the rest down a tube."</strong>
      " When they're all empty, the best collection wins."
    </p>
    <h3>"Tubes"</h3>
    <p>
      "A tube runs one way, has its sender's color, and takes just as many ticks as its number. "
      "Canisters that arrive on the same tick are opened from A to E. Your loop is slow, but brings "
      "a canister back untouched. In a single game, each clerk may use theirs {usual_loop_count} times."
    </p>
    <h3>"Scoring"</h3>
    <p>
      "Each parcel in a set is worth one more than the last, up to {top_worth}. Your best three "
      "sets score, and any other parcel is a stray that costs {stray_penalty}. The first clerk to "
      "hold {seal_size} of a kind wins its seal, for {seal_points} more, so a slow tube can cost a "
      "rival the race."
    </p>
    <ul class="kinds">
      for kind in Kind.all {
        <li><Token kind={kind}/>"{kind.counted(kind.copies)}, from +{kind.first_worth}"</li>
      }
    </ul>
    <h3>"Secrets"</h3>
    <p>
      "Collections are hidden, but everyone signs each canister that they open. When one comes "
      "back, your notebook works out who took what. On a rival's desk, a number means that they "
      "have at least that many, and a question mark is a guess. They're reading you the same way."
    </p>
    <h3>"Your shelf"</h3>
    <p>
      "Each row says how many more you could get at best, if all that are left came your way. That "
      "many boxes stay open, and those that are crossed out can never be filled. It counts from "
      "what you've seen, how full each canister is and which seals have gone, so rivals may "
      "already have taken some."
    </p>
    <h3>"Weeks"</h3>
    <p>
      "New week starts a match of five games, Monday to Friday. Each day's places earn "
      "{in_words([1, 2, 3, 4, 5].map(place => "{merits_for(place)}"))} merits, and clerks who share "
      "a place each get its merits. The table on your notebook's Week page ranks by merits, and "
      "then by total points. Whoever tops it after Friday wins the week."
    </p>
    <p>
      "Whoever is first as a day begins has one loop that day, and whoever is last has three. The "
      "rest have two, as all do when all five are level. Unused loops don't carry over, and rivals "
      "remember nothing of earlier days."
    </p>
    <h3>"Keys"</h3>
    <p>
      "A parcel's key picks it, and a tube's key sends the rest. A canister's last parcel needs no "
      "tube, so its own key keeps it at once."
    </p>
    <details class="wide-only">
      <summary>"Keyboard shortcuts"</summary>
      <shortcuts.Sheet commands={keys.commands()}/>
    </details>
    <button class="primary" on.click={on.close()}>"Back to the office"</button>
  </dialog.Dialog>
}

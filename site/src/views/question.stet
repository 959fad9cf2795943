// The question that's asked before an unfinished game or week is replaced. It has three answers,
// which is one too many for `dialog.confirm`.
import widgets/dialog
import ../rules/sitting { Contest }
import ./words { noun }

pub type Answer = replace | keep | go_there

const replace_wait = 1500ms

var asked_about: Contest? = none
var answer: Answer? = none

pub fn ask(contest: Contest) -> Answer {
  @answer = none
  @asked_about = contest
  await until @answer is not none
  @asked_about = none
  @answer else panic("the question has no answer")
}

pub view Question() {
  if @asked_about is some(contest) {
    // With the key, a second question in a row starts afresh, with its own wait and with the focus
    // on its safe answer.
    <dialog.AlertDialog
      key={contest}
      class="confirm"
      aria-labelledby="question-title"
      aria-describedby="question-detail"
      on.close={@answer = :keep}
    >
      (name, detail) = match contest {
        :game(office) => ("game in office {office}", "Only one game can be saved.")
        :week(number) => ("week {number}", "Only one game or week can be saved.")
      }
      <h2 id="question-title">"Replace your unfinished {name}?"</h2>
      <p id="question-detail">{detail}</p>
      <div class="confirm-buttons">
        <button on.click={@answer = :go_there}>"Go to that {noun(contest)}"</button>
        <button autofocus on.click={@answer = :keep}>"Keep that {noun(contest)}"</button>
        <ReplaceButton on.press={@answer = :replace}/>
      </div>
    </dialog.AlertDialog>
  }
}

// This can appear under a finger that's still tapping, so it waits before it takes a press. A click
// may come as a press ends, so what counts is when the press began.
view ReplaceButton(on.press) {
  var is_ready = false
  var began_early = false

  task get_ready {
    await sleep(replace_wait)
    @is_ready = true
  }

  <button
    class="primary"
    aria-disabled={not @is_ready}
    on.pointerdown={@began_early = not @is_ready}
    on.keydown={
      if not event.repeat { @began_early = not @is_ready }

      // Enter would click again each time that it repeats.
      if event.repeat and event.key == "Enter" { event.prevent_default() }
    }
    on.click={
      if @is_ready and not @began_early { on.press() }

      // A screen reader's next click may come with no pointer or key.
      @began_early = false
    }
  >
    "Replace it"
  </button>
}

// The question that's asked before an unfinished game is replaced. It has three answers, which is
// one too many for `dialog.confirm`.
import widgets/dialog
import ../rules/saved { OfficeNumber }

pub type Answer = replace | keep | go_there

var asked_about: OfficeNumber? = none
var answer: Answer? = none

pub fn ask(office: OfficeNumber) -> Answer {
  @answer = none
  @asked_about = office
  await until @answer is not none
  @asked_about = none
  @answer else panic("the question has no answer")
}

pub view Question() {
  if @asked_about is some(office) {
    // With the key, a second question in a row starts afresh, with the focus on its safe answer.
    <dialog.AlertDialog
      key={office}
      class="confirm"
      aria-labelledby="question-title"
      aria-describedby="question-detail"
      on.close={@answer = :keep}
    >
      <h2 id="question-title">"Replace your unfinished game in office {office}?"</h2>
      <p id="question-detail">"Only one game can be saved."</p>
      <div class="confirm-buttons">
        <button on.click={@answer = :go_there}>"Go to that game"</button>
        <button autofocus on.click={@answer = :keep}>"Keep that game"</button>
        <button class="primary" on.click={@answer = :replace}>"Replace it"</button>
      </div>
    </dialog.AlertDialog>
  }
}

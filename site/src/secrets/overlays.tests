// The dialogs, toasts and notices that can be over the page, with the text and labels of each.
import test_tabs { BrowserTab, css, open_tab }
import ../rules/saved { SavedGame }
import ../rules/turns { Move }
import ../testing/opening { store_save }
import ../testing/reading { shown }
import ./known { Known }
import ./labels { Label, label }

pub type Overlay = rules | leaving | replacing | copied | refused

// Brings up the overlay, and returns what it should say and its labels.
pub fn open_overlay(tab: BrowserTab, overlay: Overlay, known: Known) -> (Text, List<Label>) {
  match overlay {
    :rules => {
      // What's the same in another office can't be about this one's deal.
      other = open_tab("/?office=1", browser: "other")
      for reader in [tab, other] {
        reader.click("Rules")
        reader.click(css("summary"))
      }

      (shown(other, "dialog"), [label("dialog", "aria-label", "How to play")])
    }
    :leaving => {
      tab.click("New game")
      (
        "Leave this game unfinished? Keep playing Leave it",
        [label("dialog", "aria-labelledby", "confirm-title")],
      )
    }
    :replacing => {
      other_game = SavedGame { office: 1, moves: [Move { keep: :letter, lane: :short }] }
      store_save(tab, other_game)
      tab.click("New game")
      tab.click("Leave it")
      (
        "Replace your unfinished game in office 1? Only one game can be saved. Go to that game Keep that game Replace it",
        [
          label("dialog", "aria-labelledby", "question-title"),
          label("dialog", "aria-describedby", "question-detail"),
          label("dialog .primary", "aria-disabled", "true"),
        ],
      )
    }
    :copied => {
      tab.click("No. 7")
      ("Link copied. It gives a friend the same tubes and the same deal. ×", toast_labels(tab))
    }
    :refused => {
      tab.press("1")
      reason = if known.notes.open?.cards.size == 1 {
        "That's the last parcel, so there's nothing to send."
      } else {
        "Pick a parcel to keep first."
      }

      (reason, [])
    }
  }
}

// A toast's button is described by the toast's own text, which has an id of the widget's choosing.
fn toast_labels(tab: BrowserTab) -> List<Label> {
  id = tab.attribute(css(".toast [id]"), "id") else panic("the toast's text has no id")
  [label(".toast button", "aria-label", "Dismiss"), label(".toast button", "aria-describedby", id)]
}

// An editor's two answers to a filed turn.
import calls
import widgets/dialog
import ../../src/review
import ../../src/turns { ShownTurn }
import ./unknown_speakers

// An approval is of the saved text, so it waits until the editor's own changes have been saved.
pub view ReviewButtons(turn: ShownTurn, has_unsaved_changes: Bool) {
  live decision = calls.deciding_on(turn.text)
  var is_sending_back = false

  fn approve() {
    detail = "Nobody can change it afterwards, and it goes public as soon as the text before it is settled."
    unknown = turn.unknown_speakers
    is_sure = if unknown.is_empty() {
      await dialog.confirm("Approve turn {turn.number}?", detail: detail, accept: "Approve")
    } else {
      await dialog.confirm(
        "Approve turn {turn.number} with {unknown.size.with_noun("unknown speaker", "unknown speakers")}?",
        detail: "{detail} No member has the label {unknown_speakers.listed(unknown)} on this day.",
        accept: "Approve anyway",
      )
    }

    if is_sure {
      await Server.review.approve(turn.day, turn.number, @decision.seen)
    }
  }

  <div class="row">
    if has_unsaved_changes { <span class="muted">"Save your changes first."</span> }
    <button disabled={has_unsaved_changes} on.click={@is_sending_back = true}>"Send back"</button>
    <button class="primary" disabled={has_unsaved_changes} on.click={await approve()}>
      "Approve turn"
    </button>
  </div>
  if @is_sending_back {
    <dialog.Dialog aria-label="Sending back" on.close={@is_sending_back = false}>
      <h2>"Send turn {turn.number} back to {turn.reporter}"</h2>
      <form on.submit={await Server.review.send_back(turn.day, turn.number, @decision.seen, form)}>
        <label>
          "What should they check?" <textarea name="note" required autofocus></textarea>
        </label>
        <footer>
          <button class="primary">"Send"</button>
          <button type="button" on.click={@is_sending_back = false}>"Cancel"</button>
        </footer>
      </form>
    </dialog.Dialog>
  }
}

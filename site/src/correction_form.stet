// How an editor who is reading the record corrects it. Nobody else is shown anything.
import time { Date }
import widgets/dialog
import ../../src/corrections

pub view CorrectButton(day: Date, number: Int) {
  live may_publish = Server.corrections.may_publish()
  var is_open = false

  if @may_publish == true {
    <button class="small" on.click={@is_open = true}>"Add a correction"</button>
  }
  if @is_open {
    <dialog.Dialog aria-label="New correction" on.close={@is_open = false}>
      <h2>"Correct paragraph {number}"</h2>
      <p class="muted">"The paragraph stays as it is, and your note goes under it for good."</p>
      <form
        on.submit={
          await Server.corrections.publish(day, number, form)
          @is_open = false
        }
      >
        <label>
          "What should it have said?" <textarea name="note" required autofocus></textarea>
        </label>
        <footer>
          <button class="primary">"Publish"</button>
          <button type="button" on.click={@is_open = false}>"Cancel"</button>
        </footer>
      </form>
    </dialog.Dialog>
  }
}

// How an editor who is reading the record corrects it. Nobody else is shown anything.
import text_search
import time { Date }
import widgets/combobox { Option, SearchableSelect }
import widgets/dialog
import ../../src/corrections
import ../../src/roll { Entry }
import ./roll_screen

pub view CorrectButton(day: Date, number: Int, is_spoken: Bool) {
  live may_publish = Server.corrections.may_publish()
  var is_open = false

  if @may_publish == true {
    <button class="small" on.click={@is_open = true}>"Add a correction"</button>
  }
  if @is_open {
    <dialog.Dialog aria-label="New correction" on.close={@is_open = false}>
      <h2>"Correct paragraph {number}"</h2>
      <p class="muted">"The paragraph stays as it is, and your note goes under it for good."</p>
      <form
        on.submit={
          await Server.corrections.publish(day, number, form)
          @is_open = false
        }
      >
        <label>
          "What should it have said?" <textarea name="note" required autofocus></textarea>
        </label>
        if is_spoken { <MemberPicker/> }
        <footer>
          <button class="primary">"Publish"</button>
          <button type="button" on.click={@is_open = false}>"Cancel"</button>
        </footer>
      </form>
    </dialog.Dialog>
  }
}

view MemberPicker() {
  var typed = ""
  live entries = Server.roll.list()
  live everyone = options_for(@entries else [])
  live options = @everyone.filter(it => text_search.contains(it.label, @typed))

  if not @everyone.is_empty() {
    <div class="stack tight">
      <label for="real-speaker">"Who really spoke?"</label>
      <SearchableSelect
        id="real-speaker"
        name="member_id"
        placeholder="Type a name"
        options={@options}
        on.search={@typed = value}
      />
      <small class="muted">
        "Leave this empty unless the paragraph should begin their speech."
      </small>
    </div>
  }
}

// Namesakes are told apart by a label and its dates, which no two members share.
fn options_for(entries: [Entry]) -> List<Option> {
  var counts = Map<Text, Int>()
  for entry in entries { counts.get_or_insert(entry.member.name, 0) += 1 }
  entries.map(entry => {
    (name, label) = (entry.member.name, roll_screen.with_dates(entry.member.labels[0]))
    Option { value: entry.id, label: if counts.get(name) == 1 { name } else { "{name} ({label})" } }
  })
}

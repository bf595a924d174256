// The form in which a turn is typed.
import calls { CallError, Edit }
import drafts
import editing { Draft }
import form_state
import widgets/shortcuts { Command, KeyCaps }
import ../../share/entries { Transcript }
import ../../share/words
import ../../src/turns { ShownTurn, Step }

const form_id = "turn-form"
const save_keys = "mod+s"

// ## Whether a turn is unsaved
// The next two differ only while the form asks what to keep, since someone else has then changed
// the saved text, but not the text that the form began with.

// For the tally: the field may not have what's saved.
fn differs_from_saved(typed: Str, turn: ShownTurn) -> Bool { typed != turn.text or is_sending() }

// For an approval, which waits for the editor's own changes: they've typed since the form began or
// was last saved.
pub fn has_unsaved_changes() -> Bool { form_state.is_dirty(form_id) or is_sending() }

fn is_sending() -> Bool { not Server.turns.write.pending.is_empty() }

// ## Saving while they type on

type SaveEvent = pressed | saved | failed(CallError)

// The page sends saves in order, and each goes on from the text of the one before it. So once one
// has failed, those behind it are refused as if someone else had changed the turn. Only the first
// failure has the real reason, which stays until a save works or they try afresh.
fn failure_after(event: SaveEvent, shown: CallError?) -> CallError? {
  match event {
    :pressed => if is_sending() { shown } else { none }
    :saved => none
    :failed(reason) => shown else reason
  }
}

// A form with a change of its own and one of someone else's stops its next press, and asks "Keep
// mine" or "Use theirs". It can't be told to ask, and doesn't see the refusal of a save that it
// didn't await. So this presses Save, which saves nothing, once their change has been drawn.
fn ask_what_to_keep() {
  await next_draw()

  // With no change of its own the form just takes theirs, and a press wouldn't be stopped.
  if form_state.is_dirty(form_id) { Window.click_match("#{form_id} [value=save]", 0) }
}

pub view TurnEditor(turn: ShownTurn) {
  var draft = Draft.of(turn.text)
  var listener = shortcuts.Listener()
  var failure: CallError? = none
  live commands = [Command { id: Step.save, label: "Save", keys: save_keys }]

  fn note(event: SaveEvent) { @failure = failure_after(event, @failure) }

  // A form holds back keys while its handler waits, or an action that's given `form` does. So this
  // only starts the save.
  fn submit(text: Edit<Transcript>, step: Step = :save) { write(text, step) }

  action write(text: Edit<Transcript>, step: Step) {
    overlap if running

    _ = await Server.turns.write(turn.day, turn.number, text, step) catch e {
      note(:failed(e))
      if @failure?.code == "changed_elsewhere" and not is_sending() { await ask_what_to_keep() }

      return
    }

    note(:saved)
  }

  <form
    id={form_id}
    edits={edit @draft}
    key={turn.number}
    on.submit={
      note(:pressed)
      submit(form)
    }
    on.keydown={if @listener.press(event, @commands) is not none { form.submit() }}
  >
    <textarea
      class="transcript"
      aria-label="Transcript"
      value={edit @draft}
      autofocus={turn.may_file}
    ></textarea>
    <drafts.Autosave name="turn {turn.number}"/>
    <footer class="action-bar">
      <p class="muted tally">
        {words.count(@draft.text()).with_noun("word", "words")}
        if differs_from_saved(@draft.text(), turn) { ", not saved yet" }
      </p>
      <span class="wide-only muted"><KeyCaps keys={save_keys}/></span>
      <button name="step" value="save">"Save"</button>
      if turn.may_file {
        <button class="primary" name="step" value="file">"File turn"</button>
      }
    </footer>
    if @failure is some(error) { <p class="form-error" role="alert">{error.message}</p> }
  </form>
}

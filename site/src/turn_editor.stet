// The form in which a turn is typed.
import calls { CallError, Edit }
import drafts
import editing { Draft }
import form_state
import widgets/shortcuts { Command, KeyCaps }
import ../../share/entries { Transcript }
import ../../share/words
import ../../src/turns { ShownTurn, Step }

const save_keys = "mod+s"

pub view TurnEditor(turn: ShownTurn) {
  var draft = Draft.of(turn.text)
  var listener = shortcuts.Listener()
  var failure: CallError? = none
  live is_sending = not Server.turns.write.pending.is_empty()
  live is_saved = @draft.text() == turn.text and not @is_sending
  live commands = [Command { id: Step.save, label: "Save", keys: save_keys }]

  // A form holds back keys while its handler waits, or an action that's given `form` does. So this
  // only starts the save.
  fn submit(text: Edit<Transcript>, step: Step = :save) { write(text, step) }

  // The page sends these in order, and each goes on from the text of the one before it. So once one
  // has failed, those behind it are refused as if someone else had changed the turn, and only the
  // first failure has the real reason.
  action write(text: Edit<Transcript>, step: Step) {
    overlap if running

    _ = await Server.turns.write(turn.day, turn.number, text, step) catch e {
      if @failure is none { @failure = e }
      if @failure?.code == "changed_elsewhere" and not @is_sending { await ask_what_to_keep() }

      return
    }

    @failure = none
  }

  // The form asks only at a press, which it then stops.
  fn ask_what_to_keep() {
    await next_draw()
    if form_state.is_dirty("turn-form") { Window.click_match("#turn-form [value=save]", 0) }
  }

  <form
    id="turn-form"
    edits={edit @draft}
    key={turn.number}
    on.submit={
      if not @is_sending { @failure = none }
      submit(form)
    }
    on.keydown={if @listener.press(event, @commands) is not none { form.submit() }}
  >
    <textarea
      class="transcript"
      aria-label="Transcript"
      value={edit @draft}
      autofocus={turn.may_file}
    ></textarea>
    <drafts.Autosave name="turn {turn.number}"/>
    <footer class="action-bar">
      <p class="muted tally">
        {words.count(@draft.text()).with_noun("word", "words")}
        if not @is_saved { ", not saved yet" }
      </p>
      <span class="wide-only muted"><KeyCaps keys={save_keys}/></span>
      <button name="step" value="save">"Save"</button>
      if turn.may_file {
        <button class="primary" name="step" value="file">"File turn"</button>
      }
    </footer>
    if @failure is some(error) { <p class="form-error" role="alert">{error.message}</p> }
  </form>
}

// The form in which a turn is typed.
import calls { Edit }
import drafts
import editing { Draft }
import widgets/shortcuts { Command, KeyCaps }
import ../../share/entries { Transcript }
import ../../share/words
import ../../src/turns { ShownTurn, Step }

const save_keys = "mod+s"

pub view TurnEditor(turn: ShownTurn) {
  var draft = Draft.of(turn.text)
  var listener = shortcuts.Listener()
  var failure: Text? = none
  live is_saved = @draft.text() == turn.text and not write.running
  live commands = [Command { id: Step.save, label: "Save", keys: save_keys }]

  // A form holds back keys while its handler waits, or an action that's given `form` does. So this
  // only starts the save.
  fn submit(text: Edit<Transcript>, step: Step = :save) { write(text, step) }

  // The page sends these in order, and each goes on from the text that the one before it saved.
  action write(text: Edit<Transcript>, step: Step) {
    overlap if running

    @failure = none
    _ = await Server.turns.write(turn.day, turn.number, text, step) catch e {
      @failure = e.message
      return
    }

    @failure = none  // A save that was ahead of this one may have failed.
  }

  <form
    id="turn-form"
    edits={edit @draft}
    key={turn.number}
    on.submit={submit(form)}
    on.keydown={if @listener.press(event, @commands) is not none { form.submit() }}
  >
    <textarea
      class="transcript"
      aria-label="Transcript"
      value={edit @draft}
      autofocus={turn.may_file}
    ></textarea>
    <drafts.Autosave name="turn {turn.number}"/>
    <footer class="action-bar">
      <p class="muted tally">
        {words.count(@draft.text()).with_noun("word", "words")}
        if not @is_saved { ", not saved yet" }
      </p>
      <span class="wide-only muted"><KeyCaps keys={save_keys}/></span>
      <button name="step" value="save">"Save"</button>
      if turn.may_file {
        <button class="primary" name="step" value="file">"File turn"</button>
      }
    </footer>
    if @failure is some(message) { <p class="form-error" role="alert">{message}</p> }
  </form>
}

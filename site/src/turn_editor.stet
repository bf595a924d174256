// The form in which a turn is typed.
import drafts
import editing { Draft }
import widgets/shortcuts { Command, KeyCaps }
import ../../share/words
import ../../src/turns { ShownTurn, Step }

const save_keys = "mod+s"

pub view TurnEditor(turn: ShownTurn) {
  var draft = Draft.of(turn.text)
  var listener = shortcuts.Listener()
  live is_saved = @draft.text() == turn.text
  live commands = [Command { id: Step.save, label: "Save", keys: save_keys }]

  <form
    id="turn-form"
    edits={edit @draft}
    key={turn.number}
    on.submit={await Server.turns.write(turn.day, turn.number, form)}
    on.keydown={if @listener.press(event, @commands) is not none { form.submit() }}
  >
    <textarea
      class="transcript"
      aria-label="Transcript"
      value={edit @draft}
      autofocus={turn.may_file}
    ></textarea>
    <drafts.Autosave name="turn {turn.number}"/>
    <footer class="action-bar">
      <p class="muted tally">
        {words.count(@draft.text()).with_noun("word", "words")}
        if not @is_saved { ", not saved yet" }
      </p>
      <span class="wide-only muted"><KeyCaps keys={save_keys}/></span>
      <button name="step" value="save">"Save"</button>
      if turn.may_file {
        <button class="primary" name="step" value="file">"File turn"</button>
      }
    </footer>
  </form>
}

// An editor's way to replace a misspelled name throughout a sitting.
import calls
import time { Date }
import extra/data_table { column }
import widgets/dialog
import widgets/toasts
import ../../share/spellings { Spellings }
import ../../src/respelling { Found, Preview, Tally }
import ./layout { Field }

pub view ReplaceButton(day: Date) {
  var is_open = false

  <button class="ghost" on.click={@is_open = true}>"Replace a name"</button>
  if @is_open { <ReplaceDialog day={day} on.close={@is_open = false}/> }
}

view ReplaceDialog(day: Date, on.close) {
  var asked: Spellings? = none

  fn ask(spellings: Spellings) { @asked = spellings }

  <dialog.Dialog aria-label="Replacing a name" class="replacement" on.close={on.close()}>
    <h2>"Replace a name throughout this sitting"</h2>
    // Typing takes the matches away, so what's confirmed is always what the fields say.
    <form on.submit={ask(form)} on.input={@asked = none}>
      <div class="columns">
        <Field label="Wrong spelling" name="wrong" autocomplete="off" required autofocus/>
        <Field label="Right spelling" name="right" autocomplete="off" required/>
      </div>
      if @asked is none {
        <small class="muted">"Only whole words match, with the same capitals and accents."</small>
        <footer>
          <button class="primary">"Find matches"</button>
          <button type="button" on.click={on.close()}>"Cancel"</button>
        </footer>
      }
    </form>
    if @asked is some(spellings) {
      <Matches day={day} spellings={spellings} on.close={on.close()}/>
    }
  </dialog.Dialog>
}

view Matches(day: Date, spellings: Spellings, on.close) {
  live preview = Server.respelling.preview(day, spellings)

  if @preview is some(found) {
    <Decision day={day} spellings={spellings} preview={found} on.close={on.close()}/>
  } else {
    if @preview.failure is some(refusal) {
      <p class="alert danger" role="alert">{refusal.message}</p>
    }
    <footer><button on.click={on.close()}>"Cancel"</button></footer>
  }
}

view Decision(day: Date, spellings: Spellings, preview: Preview, on.close) {
  live decision = calls.deciding_on(preview.turns)
  live to_replace = tally(preview.turns.filter(turn => not turn.is_approved))
  live to_leave = tally(preview.turns.filter(turn => turn.is_approved))

  fn confirm() {
    done = await Server.respelling.replace(day, spellings, @decision.seen)
    left = if @to_leave.matches > 0 {
      ", and left {in_words(@to_leave, "approved turn")}"
    } else {
      ""
    }

    toasts.show("Replaced {in_words(done, "turn")}{left}.", kind: :success, duration: 10s)
    await on.close()
  }

  <p role="status">
    if preview.turns.is_empty() {
      "There are no matches in this sitting's turns."
    } else if @to_replace.matches == 0 {
      "There are no matches that can be replaced."
    } else {
      "This will replace {in_words(@to_replace, "turn")}."
    }
  </p>
  if not preview.turns.is_empty() { <MatchTable turns={preview.turns}/> }
  if @to_leave.matches > 0 {
    <p class="alert warning">
      "An approved turn never changes, so this leaves {in_words(@to_leave, "approved turn")}. Publish a correction once the words are in the record."
    </p>
  }
  if not preview.wordings.is_empty() { <Wordings day={day} joins={preview.wordings}/> }
  <footer>
    if @to_replace.matches > 0 {
      <button class="primary" on.click={await confirm()}>"Replace"</button>
    }
    <button on.click={on.close()}>"Cancel"</button>
  </footer>
}

view MatchTable(turns: List<Found>) {
  live columns = [column("number", "Turn"), column("matches", "Matches", width: 104)]
  live table = data_table.table(turns, turn => "{turn.number}", @columns, is_paged: false)

  <data_table.Table table={@table} label="Matches" cards={false} class="turns matches">
    view cell(turn, field) {
      if field == "number" {
        "Turn {turn.number}"
        if turn.is_approved { " " <span class="badge warning">"Approved"</span> }
      } else {
        "{@table.cell_text(turn, field)}"
      }
    }
  </data_table.Table>
}

view Wordings(day: Date, joins: List<Int>) {
  <p class="alert warning">
    <span>
      "The wrong spelling is in the settled wording of "
      for i, number in joins key number {
        if i > 0 { ", " }
        <a href="/desk/{day}/joins/{number}">"turns {number - 1} and {number}"</a>
      }
      ". A wording isn't replaced, so settle it again afterwards, or publish a correction."
    </span>
  </p>
}

fn tally(turns: [Found]) -> Tally {
  Tally { matches: turns.sum(turn => turn.matches), turns: turns.size }
}

fn in_words(count: Tally, noun: Str) -> Text {
  "{count.matches.with_noun("match", "matches")} in {count.turns.with_noun(noun, "{noun}s")}"
}

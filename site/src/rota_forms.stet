// An editor's controls for the rota.
import editing { Draft }
import text_search
import time { Date, TimeOfDay }
import widgets/combobox { MultiSelect, Option }
import widgets/dialog
import ../../share/entries { Minutes }
import ../../src/desk { ListedTurn }
import ../../src/rota
import ../../src/turns { ShownTurn }
import ./layout { Field }

const usual_minutes = 5

pub view AddTurns(day: Date, turns: List<ListedTurn>, on.close) {
  live reporters = Server.rota.reporters()
  live matching = @reporters.map(all => all.filter(it => text_search.contains(it.name, @typed)))
  live options = @matching.map(all => all.map(it => Option { value: it.id, label: it.name }))
  var typed = ""
  var chosen = List<Option>()

  // This doesn't follow `turns`, so the server can tell if another editor has added some meanwhile.
  var first = turns.size + 1

  <dialog.Dialog aria-label="More turns" on.close={on.close()}>
    <h2>"Add turns, from turn {@first}"</h2>
    // allow(unchecked-edit): the rota only suggests the timing, and nothing saved is replaced.
    <form
      on.submit={
        await Server.rota.extend(day, @first, @chosen.map(it => it.value), form)
        on.close()
      }
    >
      <div class="stack tight">
        <label for="rotation">"Reporters"</label>
        <MultiSelect
          id="rotation"
          placeholder="Type a name"
          chosen={@chosen}
          options={@options}
          on.search={@typed = value}
          on.change={@chosen = value}
        />
        <small class="muted">"They take turns in this order."</small>
      </div>
      <div class="columns timing">
        <Field
          label="First starts at"
          name="starts"
          type="time"
          value={next_start(turns)}
          required
        />
        <Field
          label="Minutes each"
          name="minutes"
          type="number"
          value={minutes_each(turns)}
          required
        />
        <Field label="How many" name="count" type="number" value="12" required/>
      </div>
      <footer>
        <button class="primary">"Add"</button>
        <button type="button" on.click={on.close()}>"Cancel"</button>
      </footer>
    </form>
  </dialog.Dialog>
}

fn next_start(turns: [ListedTurn]) -> TimeOfDay? {
  turns.last()?.starts.plus(1m * minutes_each(turns))
}

// Keeps the pace of the last two turns, unless there was a recess between them.
fn minutes_each(turns: [ListedTurn]) -> Int {
  [.., earlier, later] = turns else return usual_minutes
  gap = later.starts.ms_since_midnight() - earlier.starts.ms_since_midnight()
  Minutes.of(gap / 1m.ms()) else usual_minutes
}

pub view RemoveUnused(day: Date, turns: List<ListedTurn>) {
  live used = turns.last_where(turn => turn.word_count > 0)?.number else 0
  live label = "Remove {(turns.size - @used).with_noun("unused turn", "unused turns")}"

  fn remove(first: Int, last: Int) {
    detail = "Nothing has been saved from turn {first} on, but a reporter may be typing."
    if await dialog.confirm("{@label}?", detail: detail, accept: "Remove", is_destructive: true) {
      await Server.rota.shorten(day, first, last)
    }
  }

  if @used < turns.size {
    <button class="ghost" on.click={await remove(@used + 1, turns.size)}>{@label}</button>
  }
}

pub view Reassign(turn: ShownTurn) {
  live reporters = Server.rota.reporters()
  var draft = Draft.of(turn.reporter_id)

  <form
    class="tight"
    edits={edit @draft}
    key={turn.number}
    on.submit={await Server.rota.reassign(turn.day, turn.number, form)}
  >
    <label>
      "Reporter"
      <select value={edit @draft}>
        <option value={turn.reporter_id}>{turn.reporter}</option>
        for other in (@reporters else []) if other.id != turn.reporter_id {
          <option value={other.id}>{other.name}</option>
        }
      </select>
    </label>
    if @draft.text() != turn.reporter_id { <button>"Hand over"</button> }
  </form>
}

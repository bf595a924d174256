// Both versions of an overlap side by side, and under them the passage as the record will have it.
import time { Date }
import ../../share/differences { Side }
import ../../share/edges
import ../../share/joins
import ../../share/loose_ends
import ../../share/overlaps { Overlap }
import ../../share/speakers { ListedRoll }
import ../../share/words { Word }
import ../../src/settling { Ruling, ShownJoin }
import ./join_passages { Preview, Version }
import ./unknown_speakers { UnknownSpeakers }

pub view JoinBench(join: ShownJoin, day: Date, number: Int, roll: ListedRoll, on.settle: Ruling) {
  var overlap = join.overlap
  var choices = Map<Int, Side>()
  var by_hand: Text? = none
  var starts_paragraph = true
  var is_overruling = false

  live earlier = join.versions.earlier
  live later = join.versions.later
  live excerpt = joins.excerpt_of(@earlier, @later, @overlap)
  live stretches =
    @excerpt.map(it => differences.compare(it.ending, it.opening, join.rewordable)) else []
  live fixed_count = @stretches.count(it => it.is_fixed)
  live undecided = @stretches.count(it => it.chosen(@choices) is none)
  live is_deciding = join.may_settle and (join.stage is :disputed or @is_overruling)
  live stray_start = if @is_deciding {
    edges.stray_start(@earlier, @later, @overlap.ending)
  } else {
    none
  }

  live stray_end = if @is_deciding {
    edges.stray_end(@earlier, @later, @overlap.opening)
  } else {
    none
  }

  live wording = current_wording().map(it => if join.follows_close { with_break(it) } else { it })
  live rewording_note = if join.is_reworded { ", as reworded at the join before" } else { "" }

  fn current_wording() -> List<Word>? {
    if not @is_deciding and join.versions.ruling is some(ruling) {
      return words.split(ruling.wording)
    }

    if @by_hand is some(typed) { return words.split(typed) }
    if @stretches.is_empty() and @starts_paragraph { return [words.paragraph_break] }
    differences.wording(@stretches, @choices)
  }

  // Whatever is added to the earlier turn starts a new paragraph.
  fn with_break(chosen: [Word]) -> List<Word> {
    around = @excerpt else return chosen
    added = chosen.strip_prefix(around.ending) else return chosen
    if (added + around.after).first() == words.paragraph_break { return chosen }
    around.ending + [words.paragraph_break] + added
  }

  fn unknown_in_wording() -> List<Text> {
    (some(around), some(chosen)) = (@excerpt, @wording) else return []
    begun = speakers.begun_in(around.before, chosen, @later[around.opening.size..])
    speakers.unknown_in(begun, roll, day)
  }

  fn start_over(resized: Overlap) { (@overlap, @choices, @by_hand) = (resized, Map(), none) }

  fn reword() {
    @by_hand =
      words.to_text(@wording else @stretches.flat_map(it => it.chosen(@choices) else it.earlier))
  }

  fn settle() {
    text = words.to_text(@wording else return)
    await on.settle(Ruling { overlap: @overlap, wording: text })
    @is_overruling = false
  }

  shown = @excerpt else return

  // Moving an edge starts the join over, which mustn't lose a wording that was typed.
  if @stray_start is some(stray) {
    <StrayEdge
      edge="start"
      disabled={@by_hand is not none}
      on.click={start_over(Overlap { ..@overlap, ending: stray.size })}
    >
      "Turn {number}'s first words, “{stray.sought.join(" ")}”, are elsewhere in turn {number - 1}"
    </StrayEdge>
  }
  if @stray_end is some(stray) {
    <StrayEdge
      edge="end"
      disabled={@by_hand is not none}
      on.click={start_over(Overlap { ..@overlap, opening: stray.size })}
    >
      "Turn {number - 1}'s last words, “{stray.sought.join(" ")}”, are elsewhere in turn {number}"
    </StrayEdge>
  }
  if @fixed_count > 0 {
    <FixedDifferences count={@fixed_count} join={join} turn={number - 1}/>
  }
  <div class="versions">
    <Version
      side={:earlier}
      turn={number - 1}
      reporter="{join.earlier_reporter}{@rewording_note}"
      context={shown.before}
      stretches={@stretches}
      choices={edit @choices}
      turn_size={@earlier.size}
      is_open={@is_deciding and @by_hand is none}
      on.resize={start_over(Overlap { ..@overlap, ending: value })}
    />
    <Version
      side={:later}
      turn={number}
      reporter={join.later_reporter}
      context={shown.after}
      stretches={@stretches}
      choices={edit @choices}
      turn_size={@later.size}
      is_open={@is_deciding and @by_hand is none}
      on.resize={start_over(Overlap { ..@overlap, opening: value })}
    />
  </div>
  <div class="card stack outcome">
    <h2 class="eyebrow">"In the record"</h2>
    <Preview excerpt={shown} wording={@wording} stretches={@stretches} choices={@choices}/>
    <UnknownSpeakers labels={unknown_in_wording()}/>
    if join.follows_close {
      <p class="muted">
        "The sitting was closed after turn {number - 1}, so what follows starts a new paragraph."
      </p>
    }
    if @is_deciding {
      if @by_hand is some(typed) {
        <label>
          "Wording of the overlap"
          <textarea
            class="transcript"
            value={typed}
            on.input={@by_hand = value}
            autofocus
          ></textarea>
        </label>
      } else if @stretches.is_empty() and not join.follows_close {
        <label>
          <input type="checkbox" checked={edit @starts_paragraph}/>
          "Turn {number} starts a new paragraph"
        </label>
      }
      <div class="row">
        <button class="primary" disabled={@wording is none} on.click={await settle()}>
          "Settle join"
        </button>
        if @by_hand is none {
          <button on.click={reword()}>"Reword by hand"</button>
        } else {
          <button on.click={@by_hand = none}>"Discard my wording"</button>
        }
        if @is_overruling {
          <button
            class="ghost"
            on.click={
              start_over(join.overlap)
              @is_overruling = false
            }
          >
            "Cancel"
          </button>
        }
        if @wording is none {
          <p class="muted" role="status">
            "Choose a reading above for {@undecided.with_noun("difference", "differences")}."
          </p>
        }
      </div>
    } else if join.may_settle {
      <div class="row">
        <button on.click={@is_overruling = true}>"Settle it differently"</button>
      </div>
    }
  </div>
}

view StrayEdge(edge: Str, children: view(), ...button) {
  <p class="alert warning stray-edge">
    <span>children() ", and not where this overlap {edge}s."</span>
    <button class="small" ...>"Move the overlap's {edge} there"</button>
  </p>
}

// Says why the first `count` differences offer no choice. `turn` is the earlier one.
view FixedDifferences(count: Int, join: ShownJoin, turn: Int) {
  reach =
    "This join can reword only the last {join.rewordable.with_noun("word", "words")} of turn {turn}"

  <p class="alert">
    <span>
      if count == 1 { "Difference 1 keeps" } else { "Differences 1 to {count} keep" }
      " turn {turn}'s reading. "
      if join.follows_close {
        "This join can't reword turn {turn}, since the sitting was closed after it."
      } else if join.rewordable < loose_ends.reach {
        "{reach}, since the join before it has used the rest."
      } else {
        "{reach}, since the rest may be public already."
      }
      " Once it's public, a correction is the way to put it right."
    </span>
  </p>
}

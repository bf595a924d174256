// Both versions of an overlap side by side, and under them the passage as the record will have it.
// join_choices.stet works out its wording.
import time { Date }
import ../../share/edges { Edge }
import ../../share/joins { Excerpt }
import ../../share/overlaps { Overlap }
import ../../share/speakers { ListedRoll }
import ../../share/words { Word }
import ../../src/settling { Ruling, ShownJoin }
import ./join_choices { choices_at }
import ./join_notices { FixedDifferences, StrayEdge }
import ./join_passages { Preview, Version }
import ./unknown_speakers { UnknownSpeakers }

pub view JoinBench(join: ShownJoin, day: Date, number: Int, roll: ListedRoll, on.settle: Ruling) {
  live choices = choices_at(join)

  fn settle() {
    text = words.to_text(@choices.wording else return)
    await on.settle(Ruling { overlap: @choices.overlap, wording: text })
    @choices.set_overruling(false)
  }

  excerpt = @choices.excerpt else return

  if @choices.is_deciding {
    for edge in Edge.all {
      <StrayEdge edge={edge} join={join} number={number} choices={@choices}/>
    }
  }
  <FixedDifferences stretches={@choices.stretches} join={join} turn={number - 1}/>
  <Versions join={join} number={number} excerpt={excerpt} choices={@choices}/>
  <div class="card stack outcome">
    <h2 class="eyebrow">"In the record"</h2>
    <Preview
      excerpt={excerpt}
      wording={@choices.wording}
      stretches={@choices.stretches}
      readings={@choices.readings}
    />
    if @choices.wording is some(wording) {
      <UnknownSpeakers labels={unknown_in(wording, join, excerpt, roll, day)}/>
    }
    if join.follows_close {
      <p class="muted">
        "The sitting was closed after turn {number - 1}, so what follows starts a new paragraph."
      </p>
    }
    if @choices.is_deciding {
      <SettlingControls join={join} number={number} choices={@choices} on.settle={await settle()}/>
    } else if join.may_settle {
      <div class="row">
        <button on.click={@choices.set_overruling(true)}>"Settle it differently"</button>
      </div>
    }
  </div>
}

fn unknown_in(
  wording: [Word],
  join: ShownJoin,
  excerpt: Excerpt,
  roll: ListedRoll,
  day: Date,
) -> List<Text> {
  after = join.versions.later[excerpt.opening.size..]
  speakers.unknown_in(speakers.begun_in(excerpt.before, wording, after), roll, day)
}

view Versions(join: ShownJoin, number: Int, excerpt: Excerpt, choices: choices_at) {
  live is_open = choices.is_deciding and choices.by_hand is none
  live rewording_note = if join.is_reworded { ", as reworded at the join before" } else { "" }

  <div class="versions">
    <Version
      side={:earlier}
      turn={number - 1}
      reporter="{join.earlier_reporter}{@rewording_note}"
      context={excerpt.before}
      stretches={choices.stretches}
      readings={choices.readings}
      turn_size={join.versions.earlier.size}
      is_open={@is_open}
      on.choose={choices.choose(value, :earlier)}
      on.resize={choices.start_over(Overlap { ..choices.overlap, ending: value })}
    />
    <Version
      side={:later}
      turn={number}
      reporter={join.later_reporter}
      context={excerpt.after}
      stretches={choices.stretches}
      readings={choices.readings}
      turn_size={join.versions.later.size}
      is_open={@is_open}
      on.choose={choices.choose(value, :later)}
      on.resize={choices.start_over(Overlap { ..choices.overlap, opening: value })}
    />
  </div>
}

view SettlingControls(join: ShownJoin, number: Int, choices: choices_at, on.settle) {
  live undecided = choices.stretches.count(it => it.chosen(choices.readings) is none)

  if choices.by_hand is some(typed) {
    <label>
      "Wording of the overlap"
      <textarea
        class="transcript"
        value={typed}
        on.input={choices.set_by_hand(value)}
        autofocus
      ></textarea>
    </label>
  } else if choices.stretches.is_empty() and not join.follows_close {
    <label>
      <input
        type="checkbox"
        checked={choices.starts_paragraph}
        on.change={choices.set_starts_paragraph(checked)}
      />
      "Turn {number} starts a new paragraph"
    </label>
  }
  <div class="row">
    <button class="primary" disabled={choices.wording is none} on.click={await on.settle()}>
      "Settle join"
    </button>
    if choices.by_hand is none {
      <button on.click={choices.begin_by_hand()}>"Reword by hand"</button>
    } else {
      <button on.click={choices.set_by_hand(none)}>"Discard my wording"</button>
    }
    if choices.is_overruling {
      <button class="ghost" on.click={choices.cancel()}>"Cancel"</button>
    }
    if choices.wording is none {
      <p class="muted" role="status">
        "Choose a reading above for {@undecided.with_noun("difference", "differences")}."
      </p>
    }
  </div>
}

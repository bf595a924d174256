// The join between two turns. Its number is that of the later one.
import calls
import time { Date }
import ../../share/joins { Dispute }
import ../../share/speakers { ListedRoll }
import ../../share/stages { JoinStage }
import ../../src/roll
import ../../src/settling
import ./join_bench { JoinBench }
import ./layout { BackToSitting, DeskLayout }

view JoinScreen(day: Date, number: Int) at "/desk/{day}/joins/{number}" in DeskLayout {
  live join = await Server.settling.get(day, number)
  live entries = await Server.roll.list()
  live past_labels = await Server.roll.past_labels()
  live listed_roll = ListedRoll {
    members: @entries.map(it => it.member),
    past_labels: @past_labels,
  }

  live versions = @join.versions
  live decision = calls.deciding_on(@versions)

  <title>"Join of turns {number - 1} and {number}"</title>
  <BackToSitting day={day}/>
  <header>
    <hgroup>
      <h1>
        "Join of turns {number - 1} and {number} "
        <span class="badge {@join.stage.tone}">{@join.stage.label}</span>
      </h1>
      <p>{explanation(@join.stage, @join.dispute)}</p>
    </hgroup>
    for turn in [number - 1, number] {
      <a class="button" href="/desk/{day}/turns/{turn}">"Open turn {turn}"</a>
    }
  </header>

  // The key drops an editor's choices if the words that they were choosing between change, or
  // the settlement does.
  <JoinBench
    key={(@join.stage, @versions)}
    join={@join}
    day={day}
    number={number}
    roll={@listed_roll}
    on.settle={await Server.settling.settle(day, number, @decision.seen, value)}
  />
}

table explanation(stage: JoinStage, dispute: Dispute?) -> Str {
  _       | some(:differs)      => "The two reporters heard this passage differently."
  _       | some(:no_overlap)   => "These turns don't seem to overlap, so words may be missing."
  _       | some(:too_short)    => "These turns share so few words that it may be chance."
  _       | some(:repeats)      => "Words are repeated here, so the turns line up in more than one way."
  _       | some(:outdated)     => "The text has changed since this join was settled."
  _       | some(:out_of_reach) => "Its settlement changed words that the join before it has used."
  :agreed | none                => "Both reporters typed the same words, which the record has once."
  _       | none                => "An editor has chosen the wording."
}

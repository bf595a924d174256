// How far a sitting's record has got, and what it's waiting for.
import time { Date }
import ../../share/stages { Stage }
import ../../src/desk { Board, ListedTurn }
import ./sitting_buttons { CloseButton }

pub view Figures(board: Board) {
  live turns = board.turns

  <dl class="stats">
    <div>
      <dt>"Turns stitched"</dt>
      <dd>"{@turns.count(it => it.stage is :stitched)} of {@turns.size}"</dd>
    </div>
    <div><dt>"Paragraphs released"</dt><dd>{board.paragraph_count.with_commas()}</dd></div>
    <div><dt>"Turns to approve"</dt><dd>"{@turns.count(it => it.stage is :filed)}"</dd></div>
    <div><dt>"Joins to settle"</dt><dd>"{@turns.count(it => it.join is :disputed)}"</dd></div>
  </dl>
}

// Says why the record stops where it does, and offers an editor the way past that.
pub view HoldUp(day: Date, turns: List<ListedTurn>, is_editor: Bool) {
  <div class="card row hold-up">
    match turns.first_where(turn => turn.stage != :stitched) {
      none => {
        <p>
          "Every turn is stitched. The last paragraphs are held for another turn, or the close."
        </p>
        if is_editor { <CloseButton day={day}/> }
      }
      some(turn) if turn.join is :disputed => {
        <p>"The record stops at the disputed join of turns {turn.number - 1} and {turn.number}."</p>
        if is_editor {
          <a class="button primary" href="/desk/{day}/joins/{turn.number}">"Settle the join"</a>
        }
      }
      some(turn) if turn.stage is :filed => {
        <p>"The record is waiting for an editor to approve turn {turn.number}."</p>
        if is_editor {
          <a class="button primary" href="/desk/{day}/turns/{turn.number}">"Review the turn"</a>
        }
      }
      some(turn) => <p>
        <span>"The record is waiting for {turn.reporter} to file turn {turn.number}."</span>
        if turn.number > 1 {
          <small>
            "The end of turn {turn.number - 1} is held back, since their join may change it."
          </small>
        }
      </p>
    }
  </div>
}

// The turns as patches in a row, with a stitch for each join.
pub view Seam(day: Date, turns: List<ListedTurn>) {
  <div class="stack">
    <ol class="seam" aria-label="Turns and joins">
      for turn in turns {
        <li>
          if turn.number > 1 { <Stitch day={day} turn={turn}/> }
          <Patch day={day} turn={turn}/>
        </li>
      }
    </ol>
    <div class="row legend" aria-hidden="true">
      for stage in Stage.all.reversed() {
        <span><i class="patch {stage.name}"></i>{stage.label}</span>
      }
      <span><i class="stitch agreed"></i>"Joined"</span>
      <span><i class="stitch disputed"></i>"Disputed"</span>
    </div>
  </div>
}

view Patch(day: Date, turn: ListedTurn) {
  live label = "Turn {turn.number}, {turn.reporter}: {turn.stage.label}"

  if turn.may_read {
    <a
      class="patch {turn.stage.name}"
      href="/desk/{day}/turns/{turn.number}"
      title={@label}
      aria-label={@label}
    >
      "{turn.number}"
    </a>
  } else {
    <span class="patch {turn.stage.name}" title={@label}>"{turn.number}"</span>
  }
}

view Stitch(day: Date, turn: ListedTurn) {
  live label = "Join of turns {turn.number - 1} and {turn.number}: {turn.join.label}"

  if turn.join is :waiting {
    <span class="stitch"></span>
  } else {
    <a
      class="stitch {turn.join.name}"
      href="/desk/{day}/joins/{turn.number}"
      title={@label}
      aria-label={@label}
    ></a>
  }
}

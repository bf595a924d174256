// One turn, to type or to read.
import locale
import time { Date }
import ../../src/account
import ../../src/turns { ShownTurn }
import ./badges { JoinBadge, StageBadge }
import ./layout { BackToSitting, DeskLayout }
import ./review_buttons { ReviewButtons }
import ./rota_forms { Reassign }
import ./turn_editor { TurnEditor }
import ./unknown_speakers { UnknownSpeakers }

view TurnScreen(day: Date, number: Int) at "/desk/{day}/turns/{number}" in DeskLayout {
  live me = await Server.account.profile()
  live turn = await Server.turns.get(day, number)
  live has_unsaved_changes = turn_editor.has_unsaved_changes()

  <title>"Turn {number}"</title>
  <BackToSitting day={day}/>
  <header>
    <hgroup>
      <h1>"Turn {number} " <StageBadge stage={@turn.stage}/></h1>
      <p>"{@turn.reporter}, from {locale.time(@turn.starts)}"</p>
    </hgroup>
    if @turn.may_review {
      <ReviewButtons turn={@turn} has_unsaved_changes={@has_unsaved_changes}/>
    }
  </header>
  <div class="with-sidebar">
    <div class="stack">
      if @turn.note is some(note) {
        <p class="alert warning"><span><strong>"The editor asked: "</strong>{note}</span></p>
      }
      <UnknownSpeakers labels={@turn.unknown_speakers}/>
      if @turn.may_write {
        <TurnEditor turn={@turn}/>
      } else {
        <div class="card transcript">{@turn.text}</div>
      }
    </div>
    <aside class="stack">
      <Joins turn={@turn}/>
      if @turn.may_write and @me.is_editor { <Reassign turn={@turn}/> }
      if @turn.may_write { <HouseStyle/> }
    </aside>
  </div>
}

view Joins(turn: ShownTurn) {
  <ul class="list joins">
    if turn.number > 1 {
      <li>
        <div>"Join with turn {turn.number - 1}"</div>
        <JoinBadge day={turn.day} number={turn.number} stage={turn.join_before}/>
      </li>
    }
    if not turn.is_last {
      <li>
        <div>"Join with turn {turn.number + 1}"</div>
        <JoinBadge day={turn.day} number={turn.number + 1} stage={turn.join_after}/>
      </li>
    }
  </ul>
}

view HouseStyle() {
  <div class="house-style">
    <h2>"How to type a turn"</h2>
    <ul>
      <li>
        "Start a sentence or two early and run on a little, so that you overlap your neighbors."
      </li>
      <li>"Each line is a paragraph."</li>
      <li>"Begin a speech with its speaker, as in " <code>"Ms Okafor:"</code></li>
      <li>"Begin a heading with " <code>"#"</code> " and a space."</li>
      <li>"Put what happens in brackets, as in " <code>"[Interruption.]"</code></li>
    </ul>
  </div>
}

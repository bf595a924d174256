// One sitting as the desk sees it, with every turn and how far it has got.
import locale
import time { Date }
import ../../src/account
import ../../src/desk
import ../../src/sittings
import ./layout { DeskLayout }
import ./progress { Figures, HoldUp, Seam }
import ./replacement_form { ReplaceButton }
import ./rota_forms { AddTurns, RemoveUnused }
import ./sitting_buttons { DiscardButton, RetitleButton }
import ./turn_table { TurnTable }

view BoardScreen(day: Date) at "/desk/{day}" in DeskLayout {
  live me = await Server.account.profile()
  live board = await Server.desk.board(day)
  var is_adding = false

  <title>"Desk, {locale.date(day)}"</title>
  <header>
    <hgroup><h1>{locale.date(day, :full)}</h1><p>{@board.title}</p></hgroup>
    if @board.paragraph_count > 0 {
      <a class="button ghost" href="/record/{day}">"Read the record"</a>
    }
    if @me.is_editor {
      if not @board.turns.is_empty() { <ReplaceButton day={day}/> }
      <RetitleButton day={day} title={@board.title}/>
      if @board.is_closed {
        <button on.click={await Server.sittings.reopen(day)}>"Reopen"</button>
      } else {
        <button class.primary={@board.turns.is_empty()} on.click={@is_adding = true}>
          "Add turns"
        </button>
      }
    }
  </header>
  if not @board.turns.is_empty() {
    if not @board.is_closed {
      <HoldUp day={day} turns={@board.turns} is_editor={@me.is_editor}/>
    }
    <Seam day={day} turns={@board.turns}/>
    <Figures board={@board}/>
  }
  <TurnTable day={day} turns={@board.turns}/>
  if @me.is_editor {
    <div class="row">
      <RemoveUnused day={day} turns={@board.turns}/>
      if @board.turns.is_empty() { <DiscardButton day={day}/> }
    </div>
  }
  if @is_adding {
    <AddTurns day={day} turns={@board.turns} on.close={@is_adding = false}/>
  }
}

// Where reporters and editors start.
import locale
import router
import time { Date }
import widgets/dialog
import ../../share/entries { Title }
import ../../src/account
import ../../src/desk { OwnTurn }
import ../../src/sittings
import ./badges { SittingStatus, StageBadge }
import ./layout { DeskLayout, Field }

view DeskScreen() at "/desk" in DeskLayout {
  live me = await Server.account.profile()
  live listed = await Server.desk.sittings()
  live my_turns = await Server.desk.my_turns()
  var is_opening = false

  <title>"Desk"</title>
  <header>
    <h1>"The desk"</h1>
    if @me.is_editor {
      <button class="primary" on.click={@is_opening = true}>"Open a sitting"</button>
    }
  </header>
  if not @me.is_editor or not @my_turns.is_empty() { <MyTurns turns={@my_turns}/> }
  <section>
    <h2>"Sittings"</h2>
    if @listed.is_empty() { <p class="empty">"No sitting has been opened yet."</p> }
    <ul class="list sittings">
      for sitting in @listed {
        <li>
          <div>
            <a href="/desk/{sitting.day}">{locale.date(sitting.day, :full)}</a>
            <small>{sitting.title}</small>
          </div>
          <SittingStatus is_closed={sitting.is_closed}/>
        </li>
      }
    </ul>
  </section>
  if @is_opening { <NewSitting on.close={@is_opening = false}/> }
}

view MyTurns(turns: List<OwnTurn>) {
  <section>
    <h2>"Your turns"</h2>
    if turns.is_empty() { <p class="empty">"You have no turns to type."</p> }
    <ul class="my-turns">
      for turn in turns key "{turn.day}/{turn.number}" {
        <li class="card">
          <a href="/desk/{turn.day}/turns/{turn.number}">"Turn {turn.number}"</a>
          <StageBadge stage={turn.stage}/>
          <small class="muted">
            "{locale.date(turn.day, :month_and_day)}, {locale.time(turn.starts)}"
          </small>
        </li>
      }
    </ul>
  </section>
}

view NewSitting(on.close) {
  var today = locale.local_date(Clock.now())

  action open(day: Date, title: Title) {
    skip if running

    await Server.sittings.open(day, title)
    router.push("/desk/{day}")
  }

  <dialog.Dialog aria-label="New sitting" on.close={on.close()}>
    <h2>"New sitting"</h2>
    // allow(unchecked-edit): today is only a suggestion, and nothing saved is replaced.
    <form on.submit={open(form)}>
      <label>"Date" <input name="day" type="date" value={@today} required/></label>
      <Field label="Title" name="title" placeholder="House of Assembly" required autofocus/>
      <footer>
        <button class="primary">"Open"</button>
        <button type="button" on.click={on.close()}>"Cancel"</button>
      </footer>
    </form>
  </dialog.Dialog>
}

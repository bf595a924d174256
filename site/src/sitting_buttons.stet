// An editor's controls for a whole sitting.
import editing { Draft }
import router
import time { Date }
import widgets/dialog
import ../../share/entries { Title }
import ../../src/sittings

pub view CloseButton(day: Date) {
  fn close() {
    detail = "Its last paragraphs are released, and the public is told that the record is complete."
    if await dialog.confirm("Close this sitting?", detail: detail, accept: "Close and release") {
      await Server.sittings.close(day)
    }
  }

  <button class="primary" on.click={await close()}>"Close the sitting"</button>
}

pub view DiscardButton(day: Date) {
  fn discard() {
    await Server.sittings.discard(day)
    router.replace("/desk")
  }

  <button class="ghost" on.click={await discard()}>"Discard this sitting"</button>
}

pub view RetitleButton(day: Date, title: Title) {
  var is_open = false

  <button class="ghost" on.click={@is_open = true}>"Change title"</button>
  if @is_open {
    <TitleDialog day={day} title={title} on.close={@is_open = false}/>
  }
}

view TitleDialog(day: Date, title: Title, on.close) {
  var draft = Draft.of(title)

  <dialog.Dialog aria-label="The sitting's title" on.close={on.close()}>
    <form
      edits={edit @draft}
      key={day}
      on.submit={
        await Server.sittings.retitle(day, form)
        on.close()
      }
    >
      <label>"Title" <input value={edit @draft} required autofocus/></label>
      <footer>
        <button class="primary">"Save"</button>
        <button type="button" on.click={on.close()}>"Cancel"</button>
      </footer>
    </form>
  </dialog.Dialog>
}

// An editor's forms for the roll.
import calls
import editing { Draft }
import icons { Icon }
import widgets/dialog
import ../../share/membership { Member }
import ../../src/roll { Entry }

pub view AddMember(on.close) {
  var draft = Draft<Member>.blank().preset((edit new) => { _ = new.labels.add() })

  <dialog.Dialog aria-label="New member" class="member-form" on.close={on.close()}>
    <h2>"New member"</h2>
    <form
      edits={edit @draft}
      key="new"
      on.submit={
        _ = await Server.roll.add(form)
        on.close()
      }
    >
      <MemberFields member={edit @draft}/>
      <footer>
        <button class="primary">"Add"</button>
        <button type="button" on.click={on.close()}>"Cancel"</button>
      </footer>
    </form>
  </dialog.Dialog>
}

pub view ChangeMember(entry: Entry, on.close) {
  var draft = Draft.of(entry.member)
  live decision = calls.deciding_on(entry)

  fn remove() {
    question = "Remove {entry.member.name} from the roll?"
    detail = "Their words stay in the record, but their speeches become nobody's."
    if await dialog.confirm(question, detail: detail, accept: "Remove", is_destructive: true) {
      await Server.roll.remove(@decision.seen)
      await on.close()
    }
  }

  <dialog.Dialog aria-label="Changing a member" class="member-form" on.close={on.close()}>
    <h2>{entry.member.name}</h2>
    <form
      edits={edit @draft}
      key={entry.id}
      on.submit={
        await Server.roll.update(entry.id, form)
        on.close()
      }
    >
      <MemberFields member={edit @draft}/>
      <footer>
        <button class="primary">"Save"</button>
        <button type="button" on.click={on.close()}>"Cancel"</button>
        <button type="button" class="ghost" on.click={await remove()}>
          "Remove from the roll"
        </button>
      </footer>
    </form>
  </dialog.Dialog>
}

view MemberFields(edit member: Draft<Member>) {
  <div class="columns">
    <div><label>"Name" <input value={edit @member.name} required autofocus/></label></div>
    <div><label>"Seat, if any" <input value={edit @member.seat}/></label></div>
  </div>
  for i, _ in @member.labels key i {
    <div class="label-row" role="group" aria-label="Label and dates {i + 1}">
      <div>
        <label>"Label {i + 1}" <input value={edit @member.labels[i].text} required/></label>
      </div>
      <div>
        <label>"First date" <input type="date" value={edit @member.labels[i].first}/></label>
      </div>
      <div><label>"Last date" <input type="date" value={edit @member.labels[i].last}/></label></div>
      <button
        type="button"
        class="icon ghost"
        aria-label="Remove label {i + 1}"
        disabled={@member.labels.size == 1}
        on.click={_ = @member.labels.remove(i)}
      >
        <Icon name={icons.x}/>
      </button>
    </div>
  }
  <div class="row">
    <button type="button" class="small" on.click={_ = @member.labels.add()}>"Add a label"</button>
    <small class="muted">
      "When an office changes hands, give its label a last date, so that past speeches stay theirs."
    </small>
  </div>
}

pub view PasteMembers(on.close) {
  <dialog.Dialog aria-label="Pasting members" class="member-form" on.close={on.close()}>
    <h2>"Paste many members"</h2>
    <form
      on.submit={
        await Server.roll.paste(form)
        on.close()
      }
    >
      <label>
        "A line each, as “name; seat; label”"
        <textarea
          name="lines"
          placeholder="Ada Okafor; Isles; Ms Okafor"
          required
          autofocus
        ></textarea>
      </label>
      <footer>
        <button class="primary">"Add them"</button>
        <button type="button" on.click={on.close()}>"Cancel"</button>
      </footer>
    </form>
  </dialog.Dialog>
}

// The roll of members, which the whole desk reads and editors keep.
import fields
import locale
import extra/data_table { Column, actions_column, column }
import ../../share/membership { Label }
import ../../src/account
import ../../src/roll
import ./layout { DeskLayout }
import ./roll_forms { AddMember, ChangeMember, PasteMembers }

data Row { id: Text, name: Text, seat: Text, labels: Text }

Row is fields.Fields

type Form = add | paste | change(id: Text)

view RollScreen() at "/roll" in DeskLayout {
  live me = await Server.account.profile()
  live entries = await Server.roll.list()
  var open: Form? = none

  live rows = @entries.map(entry => Row {
    id: entry.id,
    name: entry.member.name,
    seat: entry.member.seat else "",
    labels: entry.member.labels.map(with_dates).join("; "),
  })

  live facts: List<Column> = [
    column("name", "Name"), column("seat", "Seat"), column("labels", "Labels"),
  ]
  live columns = if @me.is_editor { @facts + [actions_column("Change", width: 96)] } else { @facts }
  live table = data_table.table(@rows, row => row.id, @columns)

  <title>"Roll of members"</title>
  <header>
    <hgroup>
      <h1>"Roll of members"</h1>
      <p>"A label is what's typed before the colon. The roll applies to published days too."</p>
    </hgroup>
    if @me.is_editor {
      <button on.click={@open = :paste}>"Paste many"</button>
      <button class="primary" on.click={@open = :add}>"Add a member"</button>
    }
  </header>
  <data_table.DataTable table={@table} label="Members" empty="Nobody is on the roll yet.">
    view cell(row, field) {
      if field == "actions" {
        <button class="small" aria-label="Change {row.name}" on.click={@open = :change(row.id)}>
          "Change"
        </button>
      } else {
        "{@table.cell_text(row, field)}"
      }
    }
  </data_table.DataTable>
  match @open {
    some(:add) => <AddMember on.close={@open = none}/>
    some(:paste) => <PasteMembers on.close={@open = none}/>
    some(:change(id)) => if @entries.first_where(it => it.id == id) is some(entry) {
      <ChangeMember entry={entry} on.close={@open = none}/>
    }
    none => {}
  }
}

pub fn with_dates(label: Label) -> Text {
  match (label.first, label.last) {
    (none, none) => label.text
    (some(first), none) => "{label.text}, from {locale.date(first)}"
    (none, some(last)) => "{label.text}, until {locale.date(last)}"
    (some(first), some(last)) => "{label.text}, {locale.date(first)} to {locale.date(last)}"
  }
}

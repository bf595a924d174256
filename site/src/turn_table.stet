// A sitting's turns, to search and filter.
import locale
import time { Date }
import extra/data_table { column }
import ../../share/stages { Stage }
import ../../src/desk { ListedTurn }
import ./badges { JoinBadge, StageBadge }

pub view TurnTable(day: Date, turns: List<ListedTurn>) {
  live stages =
    Stage.all.map(stage => data_table.FilterOption { value: stage.name, label: stage.label })
  live columns = [
    column("number", "Turn"),
    column("starts", "Starts", sortable: false),
    column("reporter", "Reporter", filter: true),
    column("stage", "Stage", options: @stages, width: 232),
    column("join", "Join before"),
    column("word_count", "Words", searchable: false),
  ]
  live table = data_table.table(turns, turn => "{turn.number}", @columns, is_paged: false)

  <data_table.DataTable
    table={@table}
    label="Turns"
    empty="No turns have been planned yet."
    class="turns"
  >
    view cell(turn, field) {
      match field {
        "number" if turn.may_read => <a href="/desk/{day}/turns/{turn.number}">
          "Turn {turn.number}"
        </a>
        "number" => "Turn {turn.number}"
        "starts" => "{locale.time(turn.starts)}"
        "stage" => {
          <StageBadge stage={turn.stage}/>
          if turn.has_unknown_speaker {
            <span class="badge warning unknown">"Unknown speaker"</span>
          }
        }
        "join" if turn.number == 1 => "–"
        "join" => <JoinBadge day={day} number={turn.number} stage={turn.join}/>
        "word_count" if turn.word_count == 0 => "–"
        else => "{@table.cell_text(turn, field)}"
      }
    }
  </data_table.DataTable>
}

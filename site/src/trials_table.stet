// A mold's trials, newest first.
import fields
import locale
import extra/data_table { DataTable }
import ../../share/trial { Trial, trial_name }

data Row {
  position: Int,
  name: Text,
  temperature: Int,
  pressure: Int,
  result: Text,
  is_good: Bool,
  note: Text,
  engineer: Text,
  at: Moment,
}

Row is fields.Fields

fn Row.new(position: Int, trial: Trial) -> Row {
  Row {
    position,
    name: trial_name(position),
    temperature: trial.setting.temperature,
    pressure: trial.setting.pressure,
    result: trial.outcome.label,
    is_good: trial.outcome is :good,
    note: trial.recorded.note,
    engineer: trial.recorded.name,
    at: trial.recorded.at,
  }
}

pub view TrialsTable(trials: List<Trial>) {
  live rows = List.filled_by(trials.size, position => Row(position, trials[position])).reversed()
  live columns = [
    data_table.column("name", "Trial"),
    data_table.column("temperature", "°C"),
    data_table.column("pressure", "MPa"),
    data_table.column("result", "Result", filter: true),
    data_table.column("note", "Note", sortable: false, cell_class: "wrap"),
    data_table.column("engineer", "Engineer"),
    data_table.column("at", "Recorded"),
  ]
  live table = data_table.table(@rows, row => row.name, @columns)

  <DataTable table={@table} label="Trials" empty="No trials have been recorded for this mold.">
    view cell(row, field) {
      match field {
        "result" => <span class="status" class.success={row.is_good} class.danger={not row.is_good}>
          {row.result}
        </span>
        "at" => "{locale.date_time(row.at)}"
        else => "{@table.cell_text(row, field)}"
      }
    }
  </DataTable>
}

// A mold's trials, newest first.
import fields
import locale
import extra/data_table { DataTable }
import ../../share/run { run_name }
import ../../share/trial { Trial, trial_name }
import ./words

data Row {
  position: Size,
  name: Text,
  temperature: Int,
  pressure: Int,
  result: Text,
  is_withdrawn: Bool,
  note: Text,
  engineer: Text,
  at: Moment,
}

Row is fields.Fields

fn Row.new(position: Size, trial: Trial, original_name: Text?) -> Row {
  Row {
    position,
    name: trial_name(position),
    temperature: trial.setting.temperature,
    pressure: trial.setting.pressure,
    result: if trial.withdrawn is none { trial.outcome.label } else { "Withdrawn" },
    is_withdrawn: trial.withdrawn is not none,
    note: note_of(trial, original_name),
    engineer: trial.recorded.name,
    at: trial.recorded.at,
  }
}

fn source_of(trial: Trial, original_name: Text?) -> Text {
  if trial.run is some(id) { return "From {run_name(id)}" }
  (some(origin), some(name)) = (trial.origin, original_name) else return ""
  "From {name}'s {trial_name(origin.position)}"
}

fn note_of(trial: Trial, original_name: Text?) -> Text {
  note = words.dotted([source_of(trial, original_name), trial.recorded.note])
  withdrawal = trial.withdrawn else return note
  words.dotted([trial.outcome.label, note, "Withdrawn by {withdrawal.name}: {withdrawal.note}"])
}

fn tone_of(trial: Trial) -> Literal {
  if trial.withdrawn is not none {
    "withdrawn"
  } else if trial.outcome is :good {
    "success"
  } else {
    "danger"
  }
}

pub view TrialsTable(
  trials: List<Trial>,
  original_name: Text?,
  may_withdraw: Bool,
  on.withdraw: Size,
) {
  live rows =
    List.filled_by(trials.size, position => Row(position, trials[position], original_name))
  live columns = [
    // This sorts by the position, which is one less than the number that people see and search for.
    data_table.column("position", "Trial", searchable: false, also_shows: ["name"]),
    data_table.column("temperature", "°C"),
    data_table.column("pressure", "MPa"),
    data_table.column("result", "Result", filter: true, cell_class: "card-top"),
    data_table.column("note", "Note", sortable: false, cell_class: "wrap"),
    data_table.column("engineer", "Engineer", cell_class: "wide-only"),
    data_table.column("at", "Recorded", cell_class: "wide-only"),
    data_table.actions_column("Actions", width: 110),
  ].filter(column => may_withdraw or not column.is_actions)
  live table = data_table.table(@rows, row => row.name, @columns, default_sort: "-position")

  <DataTable table={@table} label="Trials" empty="No trials have been recorded for this mold.">
    view cell(row, field) {
      match field {
        "position" => "{row.name}"
        "result" => <span class="status {tone_of(trials[row.position])}">{row.result}</span>
        "at" => "{locale.date_time(row.at)}"
        "actions" => {
          if not row.is_withdrawn {
            <button
              class="ghost small"
              aria-label="Withdraw {row.name}"
              on.click={on.withdraw(row.position)}
            >
              "Withdraw"
            </button>
          }
        }
        else => "{@table.cell_text(row, field)}"
      }
    }
  </DataTable>
}

// How a request's setting has run on its mold.
import locale
import ../../share/request { request_name }
import ../../share/run { run_name }
import ../../src/run_log { TrackRecord }
import ./run_status { RunResult }
import ./words

pub view SettingRuns(record: TrackRecord) {
  <div class="card stack tight setting-runs">
    <h2>"Runs of this setting"</h2>
    if record.run_count == 0 {
      <p class="muted">"It hasn't been run on this mold."</p>
    } else {
      <p>{totals(record)}</p>
      <ul class="list">
        for run in record.newest {
          <li>
            <div>
              {run_name(run.id)}
              if run.progress is :ended(report) and report.parts is some(parts) {
                ": {words.counts(parts.good, parts.scrapped)}"
              }
              <small>
                "Started from {request_name(run.request_id)} by {run.started.name} on {locale.date_time(run.started.at)}"
              </small>
            </div>
            <RunResult progress={run.progress}/>
          </li>
        }
      </ul>
      if record.run_count > record.newest.size {
        <small class="muted">
          "These are the {record.newest.size} newest. The mold's screen has all."
        </small>
      }
    }
  </div>
}

fn totals(record: TrackRecord) -> Text {
  in_all = record.run_count.with_noun("run", "runs")
  defective: Text = if record.defect_count == 0 {
    "none"
  } else {
    record.defect_count.with_commas()
  }

  "{in_all}, {defective} with a defect. In all, {words.counts(record.good, record.scrapped)}."
}

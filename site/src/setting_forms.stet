// The forms beside a mold's chart.
import widgets/toasts
import ../../share/setting { Celsius, Megapascals, Setting, highest }
import ../../share/trial { Outcome, trial_name }
import ../../src/trials
import ./layout { Field }

// A setting while it's being entered.
pub data Entry { temperature: Celsius? = none, pressure: Megapascals? = none }

pub fn Entry.of(setting: Setting) -> Entry {
  Entry { temperature: setting.temperature, pressure: setting.pressure }
}

pub fn Entry.setting(self) -> Setting? { Setting(try @temperature, try @pressure) }

view SettingFields(edit entry: Entry) {
  <div class="pair">
    <Field
      label="Temperature (°C)"
      type="number"
      min="1"
      max={highest}
      value={edit @entry.temperature}
      required
    />
    <Field
      label="Pressure (MPa)"
      type="number"
      min="1"
      max={highest}
      value={edit @entry.pressure}
      required
    />
  </div>
}

pub view TrialForm(mold_id: Int, edit entry: Entry) {
  <form
    on.submit={
      setting = @entry.setting() else return
      position = await Server.trials.record(mold_id, setting, form)
      form.reset()
      @entry = Entry {}
      toasts.show("Recorded {trial_name(position)} at {setting.text()}.", kind: :success)
    }
  >
    <SettingFields entry={edit @entry}/>
    <label>
      "Result"
      <select name="outcome" required>
        <option value="">"Choose…"</option>
        for outcome in Outcome.all {
          <option value={outcome.name}>{outcome.label}</option>
        }
      </select>
    </label>
    <div><label>"Note" <textarea name="note" rows="2"></textarea></label></div>
    <button class="primary">"Record trial"</button>
  </form>
}

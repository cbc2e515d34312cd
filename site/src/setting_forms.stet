// The forms beside a mold's chart.
import router
import widgets/toasts
import ../../share/setting { Celsius, Megapascals, Setting, highest }
import ../../share/trial { Outcome, place, trial_name }
import ../../src/molds { MoldPage }
import ../../src/requests
import ../../src/trials { Recorded }
import ./layout { Field }
import ./verdict { Verdict }
import ./words

// A setting while it's being entered.
pub data Entry { temperature: Celsius? = none, pressure: Megapascals? = none }

pub fn Entry.of(setting: Setting) -> Entry {
  Entry { temperature: setting.temperature, pressure: setting.pressure }
}

pub fn Entry.setting(self) -> Setting? { Setting(try @temperature, try @pressure) }

view SettingFields(edit entry: Entry) {
  <div class="pair">
    <Field
      label="Temperature (°C)"
      type="number"
      min="1"
      max={highest}
      value={edit @entry.temperature}
      required
    />
    <Field
      label="Pressure (MPa)"
      type="number"
      min="1"
      max={highest}
      value={edit @entry.pressure}
      required
    />
  </div>
}

pub view RequestForm(mold: MoldPage, edit entry: Entry) {
  live placement = @entry.setting().map(setting => place(mold.trials, setting))

  // allow(unchecked-edit): This adds a request, and only suggests a trial's setting for it.
  <form
    on.submit={
      setting = @entry.setting() else return
      id = await Server.requests.ask(mold.id, setting, form)
      router.push("/requests/{id}")
    }
  >
    <SettingFields entry={edit @entry}/>
    <div class="stack tight" role="status">
      if @entry.setting() is some(setting) { <Verdict trials={mold.trials} setting={setting}/> }
    </div>
    if @placement is some(:outside(nearest)) {
      <button type="button" on.click={@entry = Entry.of(mold.trials[nearest].setting)}>
        "Use {trial_name(nearest)}'s setting"
      </button>
    }
    <div>
      <label>
        "What's it for?"
        <textarea name="note" rows="2" placeholder="Short shots in cavity 3"></textarea>
      </label>
    </div>
    <button class="primary">
      match @placement {
        none => "Send request"
        some(:inside) => "Send to a shift lead"
        some(_) => "Send to an engineer"
      }
    </button>
  </form>
}

pub view TrialForm(mold_id: Int, edit entry: Entry) {
  <form
    on.submit={
      setting = @entry.setting() else return
      recorded = await Server.trials.record(mold_id, setting, form)
      form.reset()
      @entry = Entry {}
      announce(recorded, setting)
    }
  >
    <SettingFields entry={edit @entry}/>
    <label>
      "Result"
      <select name="outcome" required>
        <option value="">"Choose…"</option>
        for outcome in Outcome.all {
          <option value={outcome.name}>{outcome.label}</option>
        }
      </select>
    </label>
    <div><label>"Note" <textarea name="note" rows="2"></textarea></label></div>
    <button class="primary">"Record trial"</button>
  </form>
}

pub fn announce(recorded: Recorded, setting: Setting) {
  what = "Recorded {trial_name(recorded.position)} at {setting.text()}"
  if recorded.flag_count == 0 {
    toasts.show("{what}.", kind: :success)
  } else {
    toasts.show("{what}, which flagged {words.approvals(recorded.flag_count)}.")
  }
}

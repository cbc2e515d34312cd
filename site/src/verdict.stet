// Says in words where a setting lies among a mold's trials.
import icons { Icon }
import ../../share/setting { Setting }
import ../../share/trial { Trial, bad_neighbor, place, trial_name }
import ./words

pub view Verdict(trials: List<Trial>, setting: Setting) {
  match place(trials, setting) {
    :inside => {
      <div class="verdict inside">
        <Icon name={icons.circle_check}/>
        <strong>"Inside the outline"</strong>
        <p>"It's within what good trials have proven."</p>
      </div>
    }
    :outside(position) => {
      nearest = trials[position].setting
      <div class="verdict outside">
        <Icon name={icons.circle_dashed}/>
        <strong>"Outside the outline"</strong>
        <p>
          "The nearest good trial is {trial_name(position)}, "
          <span class="unbroken">"at {nearest.text()}."</span>
        </p>
        <p>"This is {words.difference(nearest, setting)}."</p>
      </div>
    }
    :untried => {
      <div class="verdict outside">
        <Icon name={icons.circle_dashed}/>
        <strong>"No outline"</strong>
        <p>"This mold has no good trial to compare it with."</p>
      </div>
    }
  }
  if bad_neighbor(trials, setting) is some(position) {
    bad = trials[position]
    <div class="verdict caution">
      <Icon name={icons.triangle_alert}/>
      <strong>"The closest trial made bad parts"</strong>
      <p>"{trial_name(position)}, at {bad.setting.text()}: {bad.outcome.label}."</p>
    </div>
  }
}

pub fn named_trials(trials: [Trial], setting: Setting) -> List<Size> {
  var named = List<Size>()
  if bad_neighbor(trials, setting) is some(bad) { named.push(bad) }
  if place(trials, setting) is :outside(nearest) { named.push(nearest) }
  named
}

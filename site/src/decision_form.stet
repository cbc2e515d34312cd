// The buttons that decide a request.
import calls
import icons { Icon }
import ../../share/request { Choice }
import ../../src/decisions { Situation }

pub view DecisionForm(situation: Situation, choices: List<Choice>, is_routine: Bool) {
  live decision = calls.deciding_on(situation)
  live is_inside = situation.placement is :inside

  <form
    on.submit={
      await Server.decisions.decide(@decision.seen, form)
      form.reset()
    }
  >
    <div>
      <label>
        if choices.has(:approve) { "Reason" } else { "Reason to revoke it" }
        <textarea name="note" rows="2"></textarea>
      </label>
    </div>
    if choices.has(:approve) {
      <small class="muted">
        if is_routine { "This approval needs no reason." } else { "This approval needs a reason." }
      </small>
    }
    <div class="row">
      for choice in choices key choice {
        <button name="choice" value={choice.name} class.primary={choice is :approve}>
          match choice {
            :approve => {
              <Icon name={icons.check}/>
              if @is_inside { "Approve" } else { "Approve anyway" }
            }
            :decline => "Decline"
            :revoke => "Revoke"
          }
        </button>
      }
    </div>
  </form>
}

// Notices when the page has stopped hearing from the server, and says so.
import icons { Icon }
import tab

// This is several of the server's pulses, and leaves some of NOTES.md's minute for late timers.
const patience_seconds = 45

var last_pulse = 0

pub var is_out_of_touch = false

// This isn't in the view, so that drawing that again doesn't count as hearing from the server.
task wait_for_pulse {
  restart on @last_pulse

  @is_out_of_touch = false
  heard_at = Clock.now()

  // A sleeping device's timers stop, and its clock can be set back, so either may end the wait.
  for _ in 0..patience_seconds {
    await sleep(1s)
    if Clock.now() - heard_at >= 1s * patience_seconds { break }
  }

  @is_out_of_touch = true
}

// `pulse` is the latest result of the server's query.
pub view ContactWarning(pulse: Int) {
  task listen {
    restart on pulse

    @last_pulse = pulse
  }

  // A hidden tab doesn't follow changes, so it would otherwise come back with the warning.
  task refresh_while_hidden {
    run while not tab.visible

    loop {
      await sleep(20s)
      Server.refresh()
    }
  }

  if @is_out_of_touch {
    <div class="out-of-touch" role="alert">
      <Icon name={icons.wifi_off}/>
      <p>
        <strong>"This screen has lost touch with the server."</strong>
        " What it shows may be out of date, and a run may have been told to stop."
      </p>
    </div>
  }
}

// The first screen: any run that has to stop, and every open request, in a lane for what it needs.
import icons { Icon }
import widgets/relative_time { RelativeTime }
import ../../share/request { Stage, request_name }
import ../../share/trial { trial_name }
import ../../src/board { Ticket }
import ./chart { At, Thumbnail }
import ./frame { Frame }
import ./layout { Shell }
import ./mold_cards { MoldCards }
import ./pins { Pin }
import ./request_list { RequestList }
import ./run_status { RunStatus }
import ./words

view BoardScreen() at "/" in Shell {
  live tickets = await Server.board.tickets()
  live to_stop = await Server.board.runs_to_stop()
  live mine = await Server.board.my_requests()
  live in_use = await Server.board.molds_in_use()

  <title>"Board"</title>
  <header>
    <hgroup><h1>"Board"</h1><p>{headline(@tickets)}</p></hgroup>
    <a class="button primary" href="/molds"><Icon name={icons.plus}/>"Request a setting"</a>
  </header>
  if not @to_stop.is_empty() {
    <div class="stops stack tight" role="alert" aria-label="Runs to stop">
      for run in @to_stop {
        <RunStatus going={run}><a href="/molds/{run.mold_id}">{run.mold_name}</a></RunStatus>
      }
    </div>
  }
  <div class="lanes">
    <Lane stage={:flagged} tickets={@tickets} empty="No approval is flagged."/>
    <Lane stage={:for_engineer} tickets={@tickets} empty="Nothing is waiting outside an outline."/>
    <Lane stage={:for_shift_lead} tickets={@tickets} empty="Nothing is waiting inside an outline."/>
  </div>
  if not @mine.is_empty() {
    <section>
      <h2>"Your latest requests"</h2><RequestList requests={@mine} names_mold={true}/>
    </section>
  }
  <section>
    <header><h2>"Molds in use"</h2><a href="/molds">"All molds"</a></header>
    if @in_use.is_empty() {
      <p class="empty">"No molds yet. To begin, an engineer adds a mold and records its trials."</p>
    }
    <MoldCards shown={@in_use}/>
  </section>
}

fn headline(tickets: [Ticket]) -> Text {
  if tickets.is_empty() { return "No requests are open." }
  open = tickets.size.with_noun("request is", "requests are")
  mine = tickets.count(ticket => ticket.may_decide)
  if mine == 0 { "{open} open." } else { "{open} open. You can decide {mine}." }
}

view Lane(stage: Stage, tickets: List<Ticket>, empty: Str) {
  live shown = tickets.filter(ticket => ticket.request.stage == stage)

  <div class="lane lane-{stage.name}">
    <h2>
      <svg viewBox="-10 -10 20 20" aria-hidden="true"><Pin stage={stage}/></svg>
      {stage.label}
      <span class="count">"{@shown.size}"</span>
    </h2>
    if @shown.is_empty() { <p class="empty">{empty}</p> }
    for ticket in @shown key ticket.request.id { <TicketCard ticket={ticket}/> }
  </div>
}

view TicketCard(ticket: Ticket) {
  live request = ticket.request
  live frame = Frame.around(ticket.corners + [@request.setting])

  <a class="card ticket" href="/requests/{@request.id}">
    <div>
      <h3>{@request.setting.text()}</h3>
      <p>"{request_name(@request.id)} for {@request.mold_name}"</p>
    </div>
    <Thumbnail frame={@frame} corners={ticket.corners}>
      if ticket.nearest is some(nearest) {
        <polyline class="to-nearest" points={@frame.points([@request.setting, nearest])}/>
      }
      <At frame={@frame} setting={@request.setting}><Pin stage={@request.stage}/></At>
    </Thumbnail>
    <p class="where">{where_it_lies(ticket)}</p>
    if ticket.flag is some(cause) { <p class="flag">"Flagged: {words.cause(cause)}"</p> }
    for warning in warnings(ticket) {
      <p class="caveat"><Icon name={icons.triangle_alert}/>{warning}</p>
    }
    <footer>
      <small class="muted">
        "{@request.requester} · "
        <RelativeTime at={@request.asked_at} is_past={true}/>
      </small>
      if ticket.may_decide { <span class="badge primary">"You can decide"</span> }
    </footer>
  </a>
}

fn where_it_lies(ticket: Ticket) -> Text {
  if ticket.is_inside { return "Inside the outline" }
  nearest = ticket.nearest else return "The mold has no good trial"
  "{words.difference(nearest, ticket.request.setting)} than the nearest good trial"
}

// These leave out one that would only repeat the flag's cause.
fn warnings(ticket: Ticket) -> List<Text> {
  var found = List<Text>()
  if ticket.bad_neighbor is some(trial) and ticket.flag != :bad_trial(trial) {
    found.push("The closest trial, {trial_name(trial)}, made bad parts")
  }

  if ticket.rejection_count > if ticket.flag is some(:revocation(_)) { 1 } else { 0 } {
    others = ticket.rejection_count.with_noun("other request was", "other requests were")
    found.push("{others} declined or revoked")
  }

  if ticket.latest_defect is some(run) and ticket.flag != :defect(run) {
    found.push(words.cause(:defect(run)))
  }

  found
}

// What's open across the plant.
import server/backend { User }
import ../share/outline
import ../share/request { Request }
import ../share/setting { Setting }
import ../share/trial { good_settings, place }
import ./access
import ./molds { MoldCard }
import ./requests { Summary }
import ./run_log { RunSummary }
import ./state { State }

// An open request, with what it takes to sketch it. `nearest` is the nearest good trial's setting,
// if the request is outside an outline.
pub data Ticket {
  request: Summary,
  corners: List<Setting>,
  is_inside: Bool,
  nearest: Setting?,
  may_decide: Bool,
}

fn Ticket.new(db: State, user: User, id: Int, request: Request) -> Ticket {
  mold = db.mold(request.mold_id)
  placement = place(mold.trials, request.setting)
  Ticket {
    request: Summary(id, request, mold),
    corners: outline.corners(good_settings(mold.trials)),
    is_inside: placement is :inside,
    nearest: if placement is :outside(nearest) { mold.trials[nearest].setting } else { none },
    may_decide: access.decision_refusal(user.id, user.role, request, placement is :inside) is none,
  }
}

// The oldest comes first.
export query tickets(user: User, db: State) -> List<Ticket> { open_tickets(db, user) }

export query count_to_decide(user: User, db: State) -> Int {
  open_tickets(db, user).count(ticket => ticket.may_decide)
}

fn open_tickets(db: State, user: User) -> List<Ticket> {
  ids = db.requests.all_by(it => it.open).keys().sorted()
  ids.map(id => Ticket(db, user, id, db.request(id)))
}

// The runs that are going on an approval which no longer stands. The oldest comes first.
export query runs_to_stop(_user: User, db: State) -> List<RunSummary> {
  ids = db.runs.all_by(it => it.going).keys().sorted()
  going = ids.map(id => RunSummary(db, id, db.mold(db.run(id).mold_id)))
  going.filter(run => run.progress is not :running)
}

// The user's own newest requests, whatever has become of them.
export query my_requests(user: User, db: State) -> List<Summary> {
  newest = db.requests.all_with_key(it => it.requester, user.id).reversed().limit(5).to_list()
  newest.map(((id, request)) => Summary(id, request, db.mold(request.mold_id)))
}

// The molds that were asked about most recently, and then the newest of the rest.
export query molds_in_use(_user: User, db: State) -> List<MoldCard> {
  ids = db.molds.all().keys().sorted_by(id => (newest_request(db, id), id)).reversed()
  ids[..min(ids.size, 4)].map(id => MoldCard(db, id, db.mold(id)))
}

fn newest_request(db: State, mold_id: Int) -> Int {
  db.requests.all_with_key(it => it.mold, mold_id).reversed().limit(1).keys().first() else 0
}

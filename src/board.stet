// What's open across the plant.
import server/backend { User }
import ../share/outline
import ../share/request { Cause, Request }
import ../share/setting { Setting }
import ../share/trial { bad_neighbor, good_settings, place }
import ./access
import ./defects
import ./molds { MoldCard }
import ./rejections
import ./requests { Summary }
import ./run_log { RunSummary }
import ./state { State }

// An open request, with what it takes to sketch it. `nearest` is the nearest good trial's setting,
// if the request is outside an outline.
pub data Ticket {
  request: Summary,
  corners: List<Setting>,
  is_inside: Bool,
  nearest: Setting?,
  may_decide: Bool,
  flag: Cause?,

  // Its warnings: a trial's position, a count of other requests, and a run's id.
  bad_neighbor: Size?,
  rejection_count: Int,
  latest_defect: Int?,
}

fn Ticket.new(db: State, user: User, id: Int) -> Ticket {
  request = db.request(id)
  mold = db.mold(request.mold_id)
  placement = place(mold.trials, request.setting)
  Ticket {
    request: Summary(id, request, mold),
    corners: outline.corners(good_settings(mold.trials)),
    is_inside: placement is :inside,
    nearest: if placement is :outside(nearest) { mold.trials[nearest].setting } else { none },
    may_decide: access.decision_refusal(user.id, user.role, request, placement is :inside) is none,
    flag: if request.status() is :flagged(cause) { cause } else { none },
    bad_neighbor: bad_neighbor(mold.trials, request.setting),
    rejection_count: rejections.count(db, id, request),
    latest_defect: defects.latest(db, request)?.run_id,
  }
}

// The oldest comes first.
export query tickets(user: User, db: State) -> List<Ticket> {
  db.requests.all_by(it => it.open).keys().sorted().map(id => Ticket(db, user, id))
}

// Every screen asks for this, so it doesn't work out whole tickets.
export query count_to_decide(user: User, db: State) -> Int {
  db.requests.all_by(it => it.open).keys().count(id => {
    request = db.request(id)
    is_inside = outline.is_inside(good_settings(db.mold(request.mold_id).trials), request.setting)
    access.decision_refusal(user.id, user.role, request, is_inside) is none
  })
}

// The runs that are going on an approval which no longer stands. The oldest comes first.
export query runs_to_stop(_user: User, db: State) -> List<RunSummary> {
  ids = db.runs.all_by(it => it.going).keys().sorted()
  going = ids.map(id => RunSummary(db, id, db.mold(db.run(id).mold_id)))
  going.filter(run => run.progress is not :running)
}

// The user's own newest requests, whatever has become of them.
export query my_requests(user: User, db: State) -> List<Summary> {
  newest = db.requests.all_with_key(it => it.requester, user.id).reversed().limit(5).to_list()
  newest.map(((id, request)) => Summary(id, request, db.mold(request.mold_id)))
}

// The molds that were asked about most recently, and then the newest of the rest.
export query molds_in_use(_user: User, db: State) -> List<MoldCard> {
  ids = db.molds.all().keys().sorted_by(id => (newest_request(db, id), id)).reversed()
  ids[..min(ids.size, 4)].map(id => MoldCard(db, id, db.mold(id)))
}

fn newest_request(db: State, mold_id: Int) -> Int {
  db.requests.all_with_key(it => it.mold, mold_id).reversed().limit(1).keys().first() else 0
}

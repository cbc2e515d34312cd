// The real server, with the model's people and molds, for tests that compare the two.
import calls { Seen }
import extra/data_table { Query }
import server/scenarios { Reply, TestClient }
import ../share/request { Stage }
import ../share/setting { Setting }
import ./board
import ./copies
import ./decisions
import ./model { Act, Attempt, Model, Person, Signal, Tool }
import ./molds { Details }
import ./request_log
import ./requests
import ./run_log { RunSummary }
import ./runs
import ./scenes/accounts { invited }
import ./trials
import ./withdrawals

pub data Staffed { clients: List<TestClient> }

pub fn Staffed.open() -> Staffed {
  plant = Staffed { clients: Person.all.map(person => invited(person.name, person.role).0) }
  for tool in (Model {}).molds {
    details = Details { name: tool.name, part: "Cap", resin: tool.resin }
    _ = plant.client(:eva).send(Server.molds.add(details))
  }

  plant
}

pub fn Staffed.client(self, person: Person) -> TestClient { copy @clients[Int(person)] }

// Returns whether it's accepted. A 500, as when a rule is broken, isn't a refusal.
pub fn Staffed.accepts(self, person: Person, act: Act) -> Bool {
  status = post(@client(person), act).status()
  expect status is 200 | 400 | 403 | 404 | 409
  status == 200
}

fn post(client: TestClient, act: Act) -> Reply {
  match act {
    :copy_mold(mold, name, resin) =>
      client.post_call(Server.copies.add(mold, Details { name, part: "Cap", resin }))
    :record(mold, setting, is_good) => client.post_call(
      Server.trials.record(mold, setting, if is_good { :good } else { :flash }, "")
    )
    :withdraw(mold, position, reason) =>
      client.post_call(Server.withdrawals.withdraw(mold, position, reason))
    :ask(mold, setting) => client.post_call(Server.requests.ask(mold, setting, ""))
    :cancel(id) => client.post_call(Server.requests.cancel(id))
    :decide(shown, choice, reason) =>
      client.post_call(Server.decisions.decide(Seen.of(shown), choice, reason))
    :start(id) => client.post_call(Server.runs.start(id))
    :end(id, parts) => client.post_call(Server.runs.end(id, parts, ""))
    :record_run(id, note) => client.post_call(Server.trials.record_run(id, note))
  }
}

fn signal_of(run: RunSummary) -> Signal {
  match run.progress {
    :running => :running
    :flagged(_, _) | :revoked(_) => :stop
    :ended(_) => :over
  }
}

// Compares this person's board, and each mold's card and chart.
pub fn Staffed.expect_lists(self, model: Model, person: Person) {
  (client, ids) = (@client(person), List.filled_by(model.requests.size, i => i + 1))
  open = ids.filter(id => model.stage(id) is :flagged | :for_shift_lead | :for_engineer)
  tickets = client.send(Server.board.tickets())
  expect tickets.map(it => (it.request.id, it.request.stage, it.is_inside, it.may_decide))
    == open.map(
      id => (
        id,
        model.stage(id),
        model.situation(id).placement is :inside,
        model.choices(person, id).has(:approve),
      )
    )

  for ticket in tickets {
    (id, situation) = (ticket.request.id, model.situation(ticket.request.id))
    expect (ticket.bad_neighbor, ticket.rejection_count)
      == (situation.bad_neighbor, situation.rejection_count)
    expect ticket.latest_defect == model.defects(id).first()
  }

  expect client.send(Server.board.count_to_decide()) == tickets.count(it => it.may_decide)
  expect client.send(Server.board.runs_to_stop()).map(run => run.id)
    == List.filled_by(model.runs.size, i => i + 1).filter(id => model.signal(id) is :stop)
  for card in client.send(Server.molds.list()) {
    going = model.runs_on(card.id).first_where(id => model.signal(id) is not :over)
    expect card.run.map(run => (run.id, signal_of(run))) == going.map(id => (id, model.signal(id)))
  }

  for mold in 1..=model.molds.size {
    approved = ids.reversed()
      .filter(id => model.stage(id) is :approved and model.requests[id - 1].mold == mold)
    expected =
      approved[..min(approved.size, 10)] + open.filter(id => model.requests[id - 1].mold == mold)
    expect client.send(Server.requests.on_chart(mold)).map(it => (it.id, it.setting, it.stage))
      == expected.map(id => (id, model.requests[id - 1].setting, model.stage(id)))
  }
}

pub fn Staffed.expect_page(self, model: Model, person: Person, id: Int) {
  page = @client(person).send(Server.requests.one(id))
  expect (page.situation, page.stage, page.choices)
    == (model.situation(id), model.stage(id), model.choices(person, id))
  rejections = model.rejections(id)
  expect page.rejections.map(it => it.id) == rejections[..min(rejections.size, 5)]
  expect page.asked.name == model.requests[id - 1].owner.name

  (record, ids) = (page.track_record, model.runs_like(id))
  made = ids.filter_map(run => model.runs[run - 1].parts)
  expect page.latest_defect?.run_id == model.defects(id).first()
  expect record.newest.map(run => run.id) == ids[..min(ids.size, 5)]
  expect record.run_count == ids.size and record.defect_count == model.defects(id).size
  expect record.good == made.sum(it => it.good) and record.scrapped == made.sum(it => it.scrapped)
}

// Every mold, every trial by its mold, every request and every run, in a form that both sides can
// give.
pub data Records {
  molds: List<Tool>,
  trials: List<Attempt>,
  requests: List<(Int, Setting, Text, Stage)>,
  runs: List<(Int, Int, Signal, Size?)>,
}

pub fn Staffed.records(self) -> Records {
  var records = Records { molds: [], trials: [], requests: [], runs: [] }
  for card in @client(:tom).send(Server.molds.list()) {
    mold = card.id
    records.molds.push(Tool { name: card.details.name, resin: card.details.resin })
    for position, trial in @client(:tom).send(Server.molds.one(mold)).trials {
      (is_good, stands) = (trial.outcome is :good, trial.withdrawn is none)
      source = trial.origin.map(origin => (origin.mold_id, origin.position))
      records.trials.push(Attempt {
        mold,
        position,
        setting: trial.setting,
        is_good,
        stands,
        source,
      })
    }

    for run in @client(:tom).send(Server.run_log.of_mold(mold, Query { page_size: 100 })).rows {
      records.runs.push((run.id, run.request_id, signal_of(run), run.trial))
    }
  }

  for request in @client(:tom)
      .send(Server.request_log.search(Query { page_size: 100 })).rows
      .reversed() {
    records.requests.push((request.mold_id, request.setting, request.requester, request.stage))
  }

  records
}

pub fn records_of(model: Model) -> Records {
  requests = List.filled_by(model.requests.size, i => {
    asked = model.requests[i]
    (asked.mold, asked.setting, Text(asked.owner.name), model.stage(i + 1))
  })

  all_runs = List
    .filled_by(model.molds.size, i => i + 1)
    .flat_map(mold => model.runs_on(mold))
    .map(id => (id, model.runs[id - 1].request, model.signal(id), model.runs[id - 1].trial))
  Records { molds: model.molds, trials: model.trials, requests, runs: all_runs }
}

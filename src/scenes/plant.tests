// The plant that most scenes start from, and what its people do there by calling the server.
import calls { Edit, Seen }
import server/scenarios { TestClient }
import ../../share/request { Choice, Stage, Status }
import ../../share/run { Count, Parts }
import ../../share/setting { Setting }
import ../../share/signature { Note }
import ../../share/trial { Outcome }
import ../decisions { Situation }
import ../molds { Details }
import ../requests
import ../runs
import ../trials
import ../withdrawals
import ./accounts { invited }

// Eva is an engineer, Lee a shift lead and Tom a technician. The mold is `add_triangle`'s.
pub data Plant { eva: TestClient, lee: TestClient, tom: TestClient, mold_id: Int }

pub fn open_plant() -> Plant {
  (eva, _) = invited("eva", :engineer)
  mold_id = add_triangle(eva)
  Plant { eva, lee: invited("lee", :shift_lead).0, tom: invited("tom").0, mold_id }
}

// The same people, at another mold.
pub fn Plant.at(self, mold_id: Int) -> Plant { Plant { ..self, mold_id } }

// ## Molds and trials

pub fn add_mold(engineer: TestClient, name: Str = "M-1") -> Int {
  engineer.send(Server.molds.add(Details { name, part: "Cap", resin: "PP" }))
}

// Adds a mold whose good trials are T1 at (200, 60), T2 at (240, 60) and T3 at (220, 100).
pub fn add_triangle(engineer: TestClient, name: Str = "M-1") -> Int {
  id = add_mold(engineer, name)
  for corner in [Setting(200, 60), Setting(240, 60), Setting(220, 100)] {
    add_trial(engineer, id, corner)
  }

  id
}

// Changes what's given, and leaves the rest as it's saved.
pub fn edit_mold(
  engineer: TestClient,
  id: Int,
  name: Str? = none,
  part: Str? = none,
  resin: Str? = none,
) {
  saved = engineer.send(Server.molds.one(id)).details
  wanted = Details {
    name: name else saved.name,
    part: part else saved.part,
    resin: resin else saved.resin,
  }

  _ = engineer.send(Server.molds.update(id, Edit.of(saved, wanted)))
}

pub fn add_trial(engineer: TestClient, mold_id: Int, setting: Setting, outcome: Outcome = :good) {
  _ = engineer.send(Server.trials.record(mold_id, setting, outcome, ""))
}

// Eva withdraws the trial that has this number in its name. Returns how many approvals that
// flagged.
pub fn withdraw_trial(plant: Plant, number: Int) -> Int {
  plant.eva.send(Server.withdrawals.withdraw(plant.mold_id, number - 1, "The gauge was off"))
}

// ## Requests

// Tom asks for a setting, unless another `asker` is given.
pub fn Plant.ask(self, setting: Setting, asker: TestClient? = none) -> Int {
  (asker else @tom).send(Server.requests.ask(@mold_id, setting, "Short shots"))
}

// Someone asks in the same way, and Eva approves it.
pub fn approved(plant: Plant, setting: Setting, asker: TestClient? = none) -> Int {
  id = plant.ask(setting, asker: asker)
  choose(plant.eva, id, :approve)
  id
}

pub fn look_at(person: TestClient, id: Int) -> Seen<Situation> {
  Seen.of(person.send(Server.requests.one(id)).situation)
}

// Looks at a request, and decides it at once.
pub fn choose(person: TestClient, id: Int, choice: Choice, note: Note = "As discussed") {
  person.send(Server.decisions.decide(look_at(person, id), choice, note))
}

pub fn stage_of(person: TestClient, id: Int) -> Stage { person.send(Server.requests.one(id)).stage }

pub fn stages_of(plant: Plant, ids: [Int]) -> List<Stage> { ids.map(id => stage_of(plant.tom, id)) }

pub fn statuses(person: TestClient, id: Int) -> List<Status> {
  person.send(Server.requests.one(id)).history.map(step => step.status)
}

// ## Runs

pub fn start_run(person: TestClient, request_id: Int) -> Int {
  person.send(Server.runs.start(request_id))
}

pub fn end_run(person: TestClient, id: Int, outcome: Outcome, good: Count, scrapped: Count) {
  person.send(Server.runs.end(id, Parts { outcome, good, scrapped }, ""))
}

// ## Plants with a past

// The outline ends as (200, 60), (240, 60) and (220, 80). R1 is flagged and outside it, R2 waits
// outside, and R3 and Lee's R4 wait inside. R5 is declined, R6 approved, and R7's mold is untried.
pub fn busy_plant() -> Plant {
  plant = open_plant()
  add_trial(plant.eva, plant.mold_id, Setting(220, 80))
  _ = approved(plant, Setting(220, 90))
  _ = (plant.ask(Setting(245, 62)), plant.ask(Setting(230, 70)))
  _ = plant.lee.send(Server.requests.ask(plant.mold_id, Setting(210, 65), ""))
  choose(plant.lee, plant.ask(Setting(221, 61)), :decline)
  _ = approved(plant, Setting(222, 62))
  _ = plant.tom.send(Server.requests.ask(add_mold(plant.eva, "M-2"), Setting(180, 50), ""))
  _ = withdraw_trial(plant, 3)
  plant
}

// Tom's R1 and Bo's R2 are for (220, 70), Bo's R3 is for (221, 70), and R4 is for (220, 70) on M-2.
// All were approved. R1 then ran twice, the second time with flash.
pub fn plant_with_flash() -> Plant {
  plant = open_plant()
  bo = invited("bo").0
  _ = (approved(plant, Setting(220, 70)), approved(plant, Setting(220, 70), asker: bo))
  _ = approved(plant, Setting(221, 70), asker: bo)
  _ = approved(plant.at(add_triangle(plant.eva, "M-2")), Setting(220, 70))
  end_run(plant.tom, start_run(plant.tom, 1), :good, 1000, 10)
  end_run(plant.tom, start_run(bo, 1), :flash, 300, 90)
  plant
}

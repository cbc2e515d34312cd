// Molds as cards, each with a sketch of its outline.
import ../../src/molds { MoldCard }
import ./chart { NoOutline, Thumbnail }
import ./frame { Frame }
import ./run_status { RunStatus }
import ./words

pub view MoldCards(shown: List<MoldCard>) {
  <div class="mold-cards">
    for mold in shown { <Card mold={mold}/> }
  </div>
}

view Card(mold: MoldCard) {
  <a class="card mold-card" href="/molds/{mold.id}">
    <Thumbnail frame={Frame.around(mold.corners)} corners={mold.corners}>
      if mold.corners.is_empty() { <NoOutline/> }
    </Thumbnail>
    <h3>{mold.details.name}</h3>
    <p class="muted">{words.part_and_resin(mold.details)}</p>
    <p class="facts">
      <span>{mold.good_trials.with_noun("good trial", "good trials")}</span>
      if mold.open_requests > 0 {
        <span class="badge primary">"{mold.open_requests} open"</span>
      }
    </p>
    <RunStatus going={mold.run}/>
  </a>
}

// Every mold.
import icons { Icon }
import ../../src/account
import ../../src/molds { MoldCard }
import ./chart { Thumbnail }
import ./frame { Frame }
import ./layout { Shell }
import ./mold_forms { NewMold }
import ./words

view MoldsScreen() at "/molds" in Shell {
  live me = await Server.account.me()
  live all_molds = await Server.molds.list()
  var is_adding = false

  <title>"Molds"</title>
  <header>
    <h1>"Molds"</h1>
    if @me.allowed.has(:edit_molds) {
      <button class="primary" on.click={@is_adding = true}>
        <Icon name={icons.plus}/>"Add a mold"
      </button>
    }
  </header>
  if @all_molds.is_empty() {
    <p class="empty">"No molds yet. An engineer adds them here."</p>
  }
  <div class="mold-cards">
    for mold in @all_molds { <Card mold={mold}/> }
  </div>
  if @is_adding { <NewMold on.close={@is_adding = false}/> }
}

view Card(mold: MoldCard) {
  <a class="card mold-card" href="/molds/{mold.id}">
    <Thumbnail frame={Frame.around(mold.corners)} corners={mold.corners}/>
    <h3>{mold.details.name}</h3>
    <p class="muted">{words.part_and_resin(mold.details)}</p>
    <p class="facts">{mold.good_trials.with_noun("good trial", "good trials")}</p>
  </a>
}

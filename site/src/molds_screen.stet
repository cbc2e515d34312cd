// Every mold, by name.
import icons { Icon }
import locale
import text_search
import ../../src/account
import ../../src/molds { MoldCard }
import ./layout { Shell }
import ./mold_cards { MoldCards }
import ./mold_forms { NewMold }
import ./words

view MoldsScreen(edit search: Text = "") at "/molds" in Shell {
  live me = await Server.account.me()
  live all_molds = await Server.molds.list()
  live shown = matching(@all_molds, @search)
  var is_adding = false

  <title>"Molds"</title>
  <header>
    <hgroup><h1>"Molds"</h1><p>"Pick one to see its trials, or to request a setting."</p></hgroup>
    <div class="row">
      <input
        type="search"
        aria-label="Find a mold"
        placeholder="Name, part or resin"
        value={edit @search}
      />
      if @me.allowed.has(:edit_molds) {
        <button class="primary" on.click={@is_adding = true}>
          <Icon name={icons.plus}/>"Add a mold"
        </button>
      }
    </div>
  </header>
  if @all_molds.is_empty() {
    <p class="empty">"No molds yet. An engineer adds one here, and then records its trials."</p>
  } else if @shown.is_empty() {
    <p class="empty">"No mold matches that."</p>
  }
  <MoldCards shown={@shown}/>
  if @is_adding { <NewMold on.close={@is_adding = false}/> }
}

fn matching(all_molds: [MoldCard], search: Str) -> List<MoldCard> {
  var found = all_molds.filter(mold => text_search.contains(words.mold(mold.details), search))
  locale.sort_by(edit found, mold => mold.details.name)
  found
}

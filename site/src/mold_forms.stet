// The dialogs that add a mold, copy one and edit one.
import editing { Draft }
import router
import widgets/dialog
import ../../src/copies
import ../../src/molds { Details }
import ./layout { Field }

pub view NewMold(on.close) {
  var draft = Draft<Details>.blank()

  <dialog.Dialog aria-label="New mold" on.close={on.close()}>
    <form
      edits={edit @draft}
      key={0}
      on.submit={
        id = await Server.molds.add(form)
        router.push("/molds/{id}")
      }
    >
      <h2>"New mold"</h2>
      <MoldFields mold={edit @draft}/>
      <footer>
        <button type="button" on.click={on.close()}>"Cancel"</button>
        <button class="primary">"Add mold"</button>
      </footer>
    </form>
  </dialog.Dialog>
}

pub view CopyMold(id: Int, details: Details, on.close) {
  // The original's details are only a suggestion, so a later edit of it can't hold up the copy.
  var draft = Draft<Details>.blank().preset((edit new) => new.set(details))

  <dialog.Dialog aria-label="Copy mold" on.close={on.close()}>
    <form
      class="copy-form"
      edits={edit @draft}
      key={id}
      on.submit={
        copy_id = await Server.copies.add(id, form)
        router.push("/molds/{copy_id}")
      }
    >
      <h2>"New mold, copied from {details.name}"</h2>
      <MoldFields mold={edit @draft}/>
      <p class="muted">
        "It starts with the original's trials, apart from withdrawn ones, and those only hold for the same resin. Requests, approvals and runs stay with the original."
      </p>
      <footer>
        <button type="button" on.click={on.close()}>"Cancel"</button>
        <button class="primary">"Add mold"</button>
      </footer>
    </form>
  </dialog.Dialog>
}

pub view EditMold(id: Int, details: Details, on.close) {
  var draft = Draft.of(details)

  <dialog.Dialog aria-label="Edit mold" on.close={on.close()}>
    <form
      edits={edit @draft}
      key={id}
      on.submit={
        await Server.molds.update(id, form)
        await on.close()
      }
    >
      <h2>"Edit mold"</h2>
      <MoldFields mold={edit @draft}/>
      <p class="muted">
        "Once it has a trial or a request, a resin that's filled in can't be changed. To run another resin in it, add it as a new mold."
      </p>
      <footer>
        <button type="button" on.click={on.close()}>"Cancel"</button>
        <button class="primary">"Save"</button>
      </footer>
    </form>
  </dialog.Dialog>
}

view MoldFields(edit mold: Draft<Details>) {
  <Field label="Name or number" value={edit @mold.name} required autofocus/>
  <Field label="Part" value={edit @mold.part}/>
  <Field label="Resin" value={edit @mold.resin}/>
}

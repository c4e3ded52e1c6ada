// The dialogs in which a broker adds a yacht or edits one.
import editing { Draft }
import widgets/dialog
import ../../share/yachts { Yacht }
import ../../src/fleet { ListedYacht }
import ./form_parts { Field, PortField }

pub view NewYachtDialog(on.close) {
  var draft = Draft<Yacht>.blank()

  <dialog.Dialog aria-label="New yacht" on.close={on.close()}>
    <form
      edits={edit @draft}
      key={1}
      on.submit={
        _ = await Server.fleet.add(form)
        on.close()
      }
    >
      <h2>"New yacht"</h2>
      <YachtFields yacht={edit @draft}/>
      <footer>
        <button type="button" on.click={on.close()}>"Cancel"</button>
        <button class="primary">"Add to the fleet"</button>
      </footer>
    </form>
  </dialog.Dialog>
}

pub view EditYachtDialog(listed: ListedYacht, on.close) {
  var draft = Draft.of(listed.yacht)

  <dialog.Dialog aria-label="Edit a yacht" on.close={on.close()}>
    <form
      edits={edit @draft}
      key={listed.id}
      on.submit={
        await Server.fleet.update(listed.id, form)
        on.close()
      }
    >
      <h2>{listed.yacht.name}</h2>
      <YachtFields yacht={edit @draft}/>
      <label>
        <input type="checkbox" checked={edit @draft.is_laid_up}/>
        "Laid up, and not to be offered"
      </label>
      <p class="muted">
        "Laying up is for trouble with no end date. Planned work belongs on the calendar."
      </p>
      <footer>
        <button type="button" on.click={on.close()}>"Cancel"</button>
        <button class="primary">"Save"</button>
      </footer>
    </form>
  </dialog.Dialog>
}

view YachtFields(edit yacht: Draft<Yacht>) {
  <Field label="Name" value={edit @yacht.name} required autofocus/>
  <Field label="Model" value={edit @yacht.model} required placeholder="Bavaria Cruiser 46"/>
  <div class="field-pair">
    <PortField label="Based at" value={edit @yacht.home}/>
    <Field label="Number of berths" type="number" value={edit @yacht.berths} required/>
  </div>
}

// The dialogs in which a broker adds a calendar entry, or edits or removes one.
import calls
import editing { Draft }
import text_search
import widgets/dialog
import widgets/toasts
import ../../share/entries { Entry, EntryKind }
import ../../src/calendar { Clash, ListedEntry }
import ../../src/fleet { YachtMonth }
import ./form_parts { Field }

pub view NewEntryDialog(yachts: [YachtMonth], on.close) {
  var draft = Draft<Entry>.blank().preset((edit new) => new.kind.set(:charter))

  <dialog.Dialog aria-label="New entry" on.close={on.close()}>
    <form edits={edit @draft} key={1} on.submit={if await add_entry(form) { on.close() }}>
      <h2>"New entry"</h2>
      <EntryFields entry={edit @draft} yachts={yachts}/>
      <footer>
        <button type="button" on.click={on.close()}>"Cancel"</button>
        <button class="primary">"Add to the calendar"</button>
      </footer>
    </form>
  </dialog.Dialog>
}

// Returns false if the broker backs out.
fn add_entry(entry: Entry) -> Bool {
  confirmed = await confirm_calling_off(none, entry) else return false
  _ = await Server.calendar.add(confirmed, entry)

  // It may not be in the month that's showing.
  toasts.show("Added. {entry.label()}", kind: :success)
  true
}

// Returns the offers that the broker has agreed to call off for this entry, or none if they back
// out.
fn confirm_calling_off(id: Text?, entry: Entry) -> List<Clash>? {
  offers = await Server.calendar.offers_in_way(id, entry)
  if offers.is_empty() { return some([]) }
  is_agreed = await dialog.confirm(
    "Call off {offers.size.with_noun("offer", "offers")} for this entry?",
    detail: offers.map(it => "{it.text}\n\n").join("")
      + "The parties are mailed, with no note. This can't be undone.",
    accept: "Save and call off",
    decline: "Go back",
    is_destructive: true,
  )

  if is_agreed { offers.map(it => it.clash) } else { none }
}

// This reads the entry for itself, so that it stays open if someone moves that to another month.
pub view EditEntryDialog(id: Text, yachts: [YachtMonth], on.close) {
  live found = Server.calendar.one(id)

  loaded = @found else return

  <dialog.Dialog aria-label="Edit an entry" on.close={on.close()}>
    if loaded is some(entry) {
      <EditEntryForm listed={ListedEntry { id, entry }} yachts={yachts} on.close={on.close()}/>
    } else {
      <div class="stack">
        <h2>"This entry has been removed."</h2>
        <button on.click={on.close()}>"Close"</button>
      </div>
    }
  </dialog.Dialog>
}

view EditEntryForm(listed: ListedEntry, yachts: [YachtMonth], on.close) {
  var draft = Draft.of(listed.entry)
  live decision = calls.deciding_on(listed)

  <form
    edits={edit @draft}
    key={listed.id}
    on.submit={
      // allow(unchecked-edit): This call only asks, and the next one saves.
      confirmed = await confirm_calling_off(listed.id, form) else return
      await Server.calendar.update(listed.id, confirmed, form)
      await on.close()
    }
  >
    <h2>{listed.entry.label()}</h2>
    <EntryFields entry={edit @draft} yachts={yachts}/>
    <footer>
      <button
        type="button"
        class="ghost"
        on.click={
          if await dialog.confirm(
            "Remove this entry?",
            accept: "Remove it",
            decline: "Keep it",
            is_destructive: true,
          ) {
            await Server.calendar.remove(@decision.seen)
            await on.close()
          }
        }
      >
        "Remove"
      </button>
      <button type="button" on.click={on.close()}>"Cancel"</button>
      <button class="primary">"Save"</button>
    </footer>
  </form>
}

view EntryFields(edit entry: Draft<Entry>, yachts: [YachtMonth]) {
  <div class="field-pair">
    <div>
      <label>
        "Which yacht"
        <select value={edit @entry.yacht_id} required autofocus>
          <option value="">"Choose a yacht"</option>
          for listed in yachts.sorted_by(it => text_search.fold(it.yacht.name)) {
            <option value={listed.id}>{listed.yacht.name}</option>
          }
        </select>
      </label>
    </div>
    <div>
      <label>
        "Kind"
        <select value={edit @entry.kind}>
          for kind in EntryKind.all { <option value={kind.name}>{kind.label}</option> }
        </select>
      </label>
    </div>
  </div>
  <div class="field-pair">
    <Field label="First day" type="date" value={edit @entry.first} required/>
    <Field label="Last day" type="date" value={edit @entry.last} required/>
  </div>
  <p class="muted">"Both days are included. A charter also takes the next day, for cleaning."</p>
  <Field label="Note, for brokers only" value={edit @entry.note}/>
}

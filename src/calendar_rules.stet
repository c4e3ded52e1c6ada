// The rules about calendars. `State.rules` and `State.invariants` apply them to every change.
import server/saved_state { Tx }
import ./holds
import ./state { State }

pub fn enforce(before: State, after: State, edit tx: Tx, is_broker: Bool) {
  same_calendars = entries_are_unchanged(before, after)
  entries_by_broker = tx.keeps_rule("only a broker keeps a calendar", same_calendars or is_broker)
  proved require entries_by_broker

  firm_pairings_stay = tx.keeps_rule(
    "no change to a calendar alters a firm pairing",
    same_calendars or firm_pairings_are_unchanged(before, after),
  )
  proved require firm_pairings_stay
}

fn entries_are_unchanged(before: State, after: State) -> Bool {
  after.entries.all_changes(before.entries, (_, _, _) => false)
}

fn firm_pairings_are_unchanged(before: State, after: State) -> Bool {
  after.pairings.all_old_rows(before.pairings, was => not was.is_firm())
}

// Either may come first, so this looks at changes to both.
pub fn nothing_clashes(before: State, after: State) -> Bool {
  pairings_fit = after.pairings.all_changes(before.pairings, (_, saved, changed) => {
    now = changed else return true
    held_her_already = saved is some(was) and was.is_live() and was.offer == now.offer
    not now.is_live() or held_her_already or holds.is_calendar_clear(after, now.offer)
  })

  pairings_fit and after.entries.all_changes(before.entries, (_, _, changed) => {
    entry = changed else return true
    holds.clashing_with(after, entry).is_empty()
  })
}

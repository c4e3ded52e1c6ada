# Notes

## Rules that must always hold
### Who may see and do what
- A **visitor** can only join or sign in.
- A **sailor** speaks for a party, and adds, edits and withdraws its trips and answers its offers. Nobody else edits those trips, changes its head count or answers for it, not even a broker.
- A sailor never sees another party's name, phone number, email address, notes, head count or reason for declining, and isn't told that its account is disabled. They see how many trips match theirs and, in an offer, the other party's dates and whether it has accepted.
- A **broker** sees every trip and pairing. Only a broker keeps the fleet, sets the fee, and proposes, changes or calls off a pairing.
- Only a broker sees or changes the entries on a yacht's calendar, though a party's count of matches depends on the days that they take.
- Only its party or a broker withdraws a trip. The one exception is for an offer that an earlier release left open with a disabled account: the other party's decline withdraws the trip that it frees.
- An **admin** is a broker who also gives out roles. No invitation to be a broker or an admin outlives the disabling or demoting of an admin, whoever sent it.

### Pairings
- The second trip starts where the first ends, and ends where the first began, at the yacht's home port. It starts after the cleaning day, which is the whole day after the first trip ends, and a wait of up to 5 more days.
- Each party is offered the route and the length that it asked for, on one of its own start dates that hasn't passed.
- Until a pairing is over, its yacht keeps her home port and has berths for either party.
- No yacht is promised to two pairings at once, no trip is in two pairings at once, and no account is paired with itself. Spotting one person with two accounts is the broker's job.
- A pairing is firm only when both parties have accepted the same dates on the same yacht. Changing the dates or the yacht clears both acceptances.
- A party can only accept the dates and the yacht that it was shown. From then until the pairing is over, that yacht's name, model, berths and home port can't be edited, even to correct them.
- While a yacht is laid up or an account is disabled, it's in no new or changed offer, and none of its pairings becomes firm. Neither ever undoes a firm pairing.
- A trip and its pairing show the same head count, and changing that never ends the pairing or clears an acceptance.
- When a pairing's first day ends, an offer lapses and can't be accepted. A firm pairing then can't be changed or called off, and its trips gain no start date. Later drop-outs are settled outside the app.
- A pairing that has been declined or called off stays that way, and keeps the head counts that it had then.

### Calendars
- No pairing ever shares a day with an entry on its yacht's calendar, whichever came first. A pairing takes its yacht from its first day through her cleaning day at home, unless it's declined or called off. Yard time takes just its own days, first and last included, and a charter also takes the next, for cleaning.
- No change to a calendar alters a firm pairing, or ends an offer that the broker wasn't shown.

### Forms
- A trip form never loses part of what was entered without saying so. If the device is full, it warns at once, and again after a reload or Back, but not when it's opened afresh.

## Other rules
### Trips
- "Today" is the date in Greece. A new start date has to be from today to 730 days ahead.
- A trip has 1 to 12 people, 1 to 28 nights and up to 60 start dates. An account has at most 10 trips to come, and a firm one stops counting after the day that it starts. It can ask for 200 in all, including those that it withdraws.
- "Plan a trip" and "Edit your trip" come back whole after a reload, Back or a later visit, for up to six months, until they're saved, canceled or discarded.
- A paired party can edit only its contact details, its other start dates and its head count. If any part of an edit is refused, none of it is saved.
- Once a firm pairing's first day has passed, both Edit pages say to plan a new trip for other dates, and so does the refusal of an edit that adds one, whatever else is wrong with its dates or head count. The party may still remove any start date that isn't the pairing's.
- A paired party can change its head count as often as it likes through the pairing's first day, even if it sails second, its yacht is laid up or its partner is disabled. To grow past the yacht's berths it needs a broker to offer a larger one, and once its offer has lapsed it needs new dates.
- A new head count adds a line to the pairing's history, which only brokers see. An offer that's open on a page can still be accepted, and the trip keeps the number if the pairing ends.

### Matches and fees
- Two trips match if a yacht that suits them is free of pairings and entries on dates that suit both. The 30 best are listed: pairs that haven't been tried, then the largest savings, then the soonest. The shortest wait and the smallest yacht that fits are suggested.
- A near miss lacks only a yacht, or has a suitable yacht in the fleet and dates that are 1 or 2 days outside a wait of 0 to 5.
- The fee is a call-out charge plus a rate for each nautical mile. Each party would have paid it, so a pairing saves it twice. A pairing keeps the fee that it was proposed with.
- Miles are counted in a straight line, which may cross land, or through the Corinth Canal between the Ionian and the Aegean.

### Offers
- A broker with nothing to pick is told that no dates suit both parties, if none do, and otherwise that no yacht is free.
- An offer holds its two trips and its yacht just as a firm pairing does, even once it has lapsed.
- A party may decline until the pairing is firm, even after accepting, which frees both trips and the yacht. A broker may change or call off an offer, a lapsed one too, or a firm pairing through its first day.
- A lapsed offer's party is told to wait or decline, whatever the other party's dates are. If all of its own have passed, it's told instead to add one, with a link, on its trip and in its Decline dialog. The desk lists the offer, but leaves it out of "Savings on offer" and its count of proposals.
- A party is emailed only when its offer is made, changed, firm, called off, or declined by the other party, and when a broker withdraws its trip. News of a trip replaces any that hasn't been sent yet. Brokers and disabled accounts get no such mail.
- The desk warns, soonest first, of each pairing that's on offer, firm or under way whose yacht is laid up or either of whose parties is disabled. Each is listed once, with all its reasons.
- The brokers' tables list the newest 2,000 rows, and every older trip or pairing that's still to come or under way.

### The fleet
- Two yachts can't share a name, whatever its case, accents or spaces, and a Greek capital counts as the Latin one that it looks like.
- Laying a yacht up is for trouble with no end date. It always succeeds, and her pairings and their acceptances stand. Her parties' pages say that she's unavailable, even if they're firm, and their cards in "Your trips" say so in place of the line about saving, answering or waiting.
- A past pairing shows its yacht as she is today.

### Accounts
- Disabling an account calls off each of its pairings that isn't firm, lapsed ones too, with no note, and withdraws its trips. A trip in a firm pairing stays, and is withdrawn if a broker calls that off. Enabling the account brings nothing back.
- If an earlier release left an offer open with a disabled account, the refusal to accept it doesn't say why.
- The page asks before it disables an account, and for an admin it says that invitations will end. Changing a role or deleting an invitation asks no question.
- An invitation that's deleted, or that ends with an admin's removal, leaves People. Its link stops working, and its address can be invited again. A removal ends no sailor's invitation, and someone who's only invited doesn't count as an admin.

### Entries
- An entry is a charter or yard time, with a note of up to 200 characters. Any yacht can have them, even one that's accepted or laid up, and they may overlap.
- New or changed dates cover 1 to 366 days, and end from today to 730 days ahead. An entry that has ended can still be removed, or edited in other ways. An edit may move an entry to another yacht.
- An entry has ended from the day after its last, though a charter still takes that day. A yacht has at most 200 that haven't ended, and the fleet list doesn't call her "Free" while she has one.
- Editing or removing an entry is refused if it's no longer as the broker saw it.
- An entry that would clash with a pairing that's firm, under way or sailed is refused, naming the earliest.
- If it would clash only with offers, lapsed ones too, the broker is shown them and may confirm. That saves it and calls them all off, with the usual mail and no note. Removing the entry brings none back.
- Confirming saves nothing if the clashing offers, their dates or their yacht are no longer as shown, even if there are now fewer. One party's acceptance, or a lapse, makes no difference.
- A month of the calendar shows whatever takes a yacht in it, even just for a cleaning day. Lapsed offers are drawn as offers, and pairings that are under way or sailed as firm.
- An entry's bar begins with its note, if it has one, and then gives its kind and dates.

### Pasting a season
- A paste has up to 500 lines of yacht, first day, last day, `charter` or `yard` in any case, and an optional note, which is the rest of the line. Dates look like 2027-07-03.
- Tabs separate the fields, or commas in a line with no tab. Spaces around a field are ignored, and quotes mean nothing. Blank lines are ignored and don't count toward the 500, but keep their numbers.
- A name is compared as the fleet compares them, and has to fit exactly one yacht.
- A line with the same yacht, kind and days as an entry or an earlier line is skipped, whatever its note, even if it has ended or that earlier line is bad.
- If any other line is bad, clashes with any pairing or would be a yacht's 201st, nothing is saved, and each is listed by number with its reason. Pasting never calls anything off.

# Notes

## Open questions
There are none.

## Rules that must always hold
### Who may see and do what
- A **visitor** can only join or sign in.
- A **sailor** speaks for a party. They add, edit and withdraw their own trips, and accept or decline the offers that are made for them.
- A sailor never sees another party's name, phone number, email address, notes or reason for declining, and isn't told that its account is disabled. They see how many trips match theirs and, in an offer, the other party's dates and whether it has accepted.
- Only a party changes its own head count, and the other party is never shown it.
- A **broker** sees every trip and pairing. Only a broker keeps the fleet, sets the fee, and proposes, changes or calls off a pairing. A broker may withdraw a party's trip, but can't edit it.
- Only its party or a broker may withdraw a trip. The one exception is for an offer that an earlier release left open with a disabled account: the other party's decline withdraws the trip that it frees.
- Only brokers see or change the entries on a yacht's calendar. A party's count of matches does depend on the days that they take.
- Nobody answers for another party, not even a broker.
- An **admin** is a broker who also gives out roles.
- No invitation to be a broker or an admin outlives the disabling or demoting of an admin, whoever sent it.

### Pairings
- The second trip starts where the first ends, and ends where the first began, at the yacht's home port.
- The second trip starts after the cleaning day, which is the whole day after the first trip ends. The yacht may then wait up to 5 days in port.
- The yacht has berths for either party.
- Each party is offered the route and the length that it asked for, on one of its own start dates.
- A pairing is firm only when both parties have accepted the same dates on the same yacht.
- No pairing becomes firm while its yacht is laid up or either party's account is disabled.
- Laying up a yacht or disabling an account never undoes a firm pairing.
- Changing the dates or the yacht clears both acceptances.
- Changing a head count never ends a pairing or clears an acceptance.
- While a trip is in a pairing, the two show the same head count.
- A party can only accept the dates and the yacht that it was shown. From then until the pairing is over, that yacht's name, model, berths and home port can't be edited, even to correct them.
- No yacht is promised to two pairings at once, and no trip is in two pairings at once.
- No account is paired with itself. Spotting one person with two accounts is the broker's job.
- A disabled account gets no new or changed offer.
- A day that has passed isn't offered, and nor is a yacht that's laid up.
- An offer that isn't firm by the end of its first day lapses, and can't be accepted.
- A broker may change or call off a firm pairing through its first day, and not after. Later drop-outs are settled outside the app.
- No start date is added to a trip whose pairing is under way or sailed.
- A pairing that has been declined or called off stays that way, and keeps the head counts that it had then.

### Calendars
- No pairing ever clashes with its yacht's calendar, whichever came first. An entry and a pairing clash if they share a day.
- A pairing needs its yacht from its first start through her cleaning day at home, unless it's declined or called off. Yard time takes just its own days, first and last included. A charter also takes the next day, for cleaning.
- No change to a calendar alters a firm pairing, or ends an offer that the broker wasn't shown.

### Forms
- A trip form never brings back part of what was entered without saying so.

## Other rules
- "Today" is the date in Greece. A new start date has to be from today to 730 days ahead.
- A trip has 1 to 12 people, 1 to 28 nights and up to 60 start dates. An account has at most 10 trips to come, and a firm one stops counting after the day that it starts. It can ask for 200 in all, including those that it withdraws.
- "Plan a trip" and "Edit your trip" come back whole after a reload, Back or a later visit, until they're saved, canceled or discarded. What's kept stays on that device for up to six months, even through a sign-out, and no other account is shown it. If the device has no room for it all, the form says so, and still does after a reload or Back.
- The fee is a call-out charge plus a rate for each nautical mile. Each party would have paid it, so a pairing saves it twice.
- Miles are counted in a straight line, which may cross land, or through the Corinth Canal between the Ionian and the Aegean.
- Two yachts can't share a name, whatever its case, accents or spaces, and a Greek capital counts as the Latin one that it looks like.
- Laying a yacht up is for trouble with no end date. It always succeeds, ends no pairing, clears no acceptance and sends no mail. Until she's back in service, her offers can be declined but not accepted, and her parties' pages say that she's unavailable, even if they're firm. So do their cards in "Your trips", which keep their badges, but drop the line about saving, answering or waiting.
- A past pairing shows its yacht as she is today.
- A proposal holds its two trips and its yacht, just as a firm pairing does. The yacht also gets a cleaning day when it comes home.
- While a trip is in a pairing, its party can edit only its contact details, its other start dates and its head count. If any part of an edit is refused, none of it is saved.
- Once a firm pairing's first day has passed, both Edit pages say to plan a new trip for other dates, and so does the refusal of an edit that adds one. The dates that are saved stay, though the party may remove any that isn't the pairing's. A lapsed offer's parties can still add dates.
- A paired party can change its head count through the pairing's first day, even if it sails second. It may do so as often as it likes, and up to the yacht's berths. To grow past those, it needs a broker to move the pairing to a larger yacht. A laid-up yacht or a disabled partner makes no difference. Once an offer has lapsed, that takes new dates.
- A new head count leaves the pairing's yacht, dates, fee and answers alone, and sends no mail. An offer that's already open on a page can still be accepted. The trip keeps the number if the pairing ends.
- Each new head count adds a line to the pairing's history, which only brokers see.
- A yacht can't be moved, or lose berths that are needed, until its pairings are over.
- A party may decline until the pairing is firm, even after accepting. That ends the pairing and frees both trips and the yacht. Once it's firm, only a broker can change it or call it off.
- A lapsed offer holds its trips and its yacht until it's declined, called off or given new dates. The desk lists it, but leaves it out of "Savings on offer" and its count of proposals.
- If all of its own start dates have passed, a lapsed offer's party is told to add one, with a link, on its trip and in its Decline dialog. Otherwise it's told to wait or decline, whatever the other party's dates are.
- A broker with nothing to pick is told that no dates suit both parties, if none do, and otherwise that no yacht is free.
- The desk warns, soonest first, of each pairing that's on offer, firm or under way whose yacht is laid up or either of whose parties is disabled. Each is listed once, with all its reasons.
- A pairing keeps the fee that it was proposed with, whatever the brokers set later.
- The brokers' tables list the newest 2,000 rows, and every older trip or pairing that's still to come or under way.
- Two trips match if a yacht that suits them is free of pairings and entries on dates that suit both. The 30 best are listed: pairs that haven't been tried, then the largest savings, then the soonest. The shortest wait and the smallest yacht that fits are suggested.
- A near miss lacks only a yacht, or has a suitable yacht in the fleet and dates that are 1 or 2 days outside a wait of 0 to 5.
- A party is emailed when its offer is made, changed, firm, called off, or declined by the other party, and when a broker withdraws its trip. News of a trip replaces any that hasn't been sent yet. Brokers and disabled accounts get no mail.
- The page asks before it disables an account. Disabling calls off each of its pairings that isn't firm, lapsed ones too, with no note, and withdraws its trips. A trip in a firm pairing stays, and is withdrawn if a broker calls that off. Enabling the account brings nothing back.
- An invitation that ends with an admin's removal leaves People, its link stops working, and its address can be invited again. The question before disabling an admin says that they'll end. Disabling or demoting someone who's only invited as an admin ends none, and sailors' invitations always stay.
- An offer that an earlier release left open can't be accepted while either party is disabled. The refusal doesn't say why.

### Entries
- An entry is a charter or yard time, with a note of up to 200 characters. Any yacht can have them, even one that's accepted or laid up, and they may overlap.
- New or changed dates cover 1 to 366 days, and end from today to 730 days ahead. An entry that has ended can still be removed, or edited in other ways. An edit may move an entry to another yacht.
- An entry has ended from the day after its last, though a charter still takes that day. A yacht has at most 200 that haven't ended, and the fleet list doesn't call her "Free" while she has one.
- Editing or removing an entry is refused if it's no longer as the broker saw it.
- An entry that would clash with a pairing that's firm, under way or sailed is refused, naming the earliest.
- If it would clash only with offers, lapsed ones too, the broker is shown them and may confirm. That saves it and calls them all off, with the usual mail and no note. Removing the entry brings none back.
- Confirming saves nothing if the clashing offers, their dates or their yacht are no longer as shown, even if there are now fewer. One party's acceptance, or a lapse, makes no difference.
- A month of the calendar shows whatever takes a yacht in it, even just for a cleaning day. Lapsed offers are drawn as offers, and pairings that are under way or sailed as firm.
- An entry's bar begins with its note, if it has one, and then gives its kind and dates.

### Pasting a season
- A paste has up to 500 lines of yacht, first day, last day, `charter` or `yard` in any case, and an optional note, which is the rest of the line. Dates look like 2027-07-03.
- Tabs separate the fields, or commas in a line with no tab. Spaces around a field are ignored, and quotes mean nothing. Blank lines are ignored and don't count toward the 500, but keep their numbers.
- A name is compared as the fleet compares them, and has to fit exactly one yacht.
- A line with the same yacht, kind and days as an entry or an earlier line is skipped, whatever its note, even if it has ended or that earlier line is bad.
- If any other line is bad, clashes with any pairing or would be a yacht's 201st, nothing is saved, and each is listed by number with its reason. Pasting never calls anything off.

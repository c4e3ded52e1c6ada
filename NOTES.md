# Notes

## Open questions
- **Must the second party leave on the very day after the cleaning day?** The brief only says "after". Here the yacht may wait up to 3 more days in port, and the shortest wait is offered first. That limit is `max_idle_days` in share/schedules.stet.
- **How large is the return fee?** The brief doesn't say. Here it's a call-out charge plus a rate for each nautical mile, which the brokers set. Each party would have paid it, so a pairing saves it twice.
- **What if a party drops out once the yacht has left?** Here a firm pairing can't be changed after its first day, so the broker has to settle that outside the app.
- **May a broker correct a yacht that a party has accepted?** The app can't tell a typo from a different boat. Here the edit is refused until the pairing is over, moved to another yacht or called off. Clearing the acceptances instead would let a slip under Fleet undo firm pairings.
- **May an offer become firm on a yacht that has since been laid up?** Here it may, and neither party is told, since "laid up" only stops new offers. If it means that she can't sail, accepting should be refused, and her pairings flagged on the desk.
- **May a pairing become firm after one party's account is disabled?** Here an acceptance that was given before still counts, until a broker calls the pairing off. Disabling could call it off instead.
- **Has the yacht left on her first day?** Here a broker may change or call off a firm pairing until that midnight, and she can then be offered again at once, though she may be at sea. Stopping a day earlier would rule out a swap of yachts on the morning.
- **Should a lapsed offer end by itself?** Here it holds its yacht and both trips until someone acts, and the desk still counts it under "Savings on offer".
- **Should a past pairing keep its yacht as she was?** Here it shows her as she is today, so a refit can leave a party of six on record with two berths. Keeping her would take a copy in each pairing.
- **Must a broker be stopped from pairing two accounts of one person?** The app can't tell, so here that's left to the broker.
- **How large is the business?** The desk compares every two opposite trips. With all of them on one route and the same 60 days, 660 take under a second, and with 2,000 it doesn't load. Anyone can join, so 200 made-up accounts could do that. Limiting it to invited people is one line in share/joining.stet.

## Rules that must always hold
### Who may see and do what
- A **visitor** can only join or sign in.
- A **sailor** speaks for a party. They add, edit and withdraw their own trips, and accept or decline the offers that are made for them.
- A sailor never sees another party's name, phone number, email address, notes or reason for declining. They see how many trips match theirs and, in an offer, the other party's dates and whether it has accepted.
- A **broker** sees every trip and pairing. Only a broker keeps the fleet, sets the fee, and proposes, changes or calls off a pairing. A broker may withdraw a party's trip, but can't edit it.
- Nobody answers for another party, not even a broker.
- An **admin** is a broker who also gives out roles.

### Pairings
- The second trip starts where the first ends, and ends where the first began, at the yacht's home port.
- The second trip starts after the cleaning day, which is the whole day after the first trip ends.
- The yacht has berths for either party.
- Each party is offered the route and the length that it asked for, on one of its own start dates.
- A pairing is firm only when both parties have accepted the same dates on the same yacht.
- Changing the dates or the yacht clears both acceptances.
- A party can only accept the dates and the yacht that it was shown. From then until the pairing is over, that yacht's name, model, berths and home port can't be edited.
- No yacht is promised to two pairings at once, and no trip is in two pairings at once.
- Nobody is paired with themselves.
- A disabled account gets no new or changed offer.
- A day that has passed isn't offered, and nor is a yacht that's laid up.
- An offer that isn't firm by the end of its first day lapses, and can't be accepted.
- A firm pairing can't be changed or called off after its first day.
- A pairing that has been declined or called off stays that way.

## Other rules
- "Today" is the date in Greece. A new start date has to be from today to 730 days ahead.
- A trip has 1 to 12 people, 1 to 28 nights and up to 60 start dates. An account has at most 10 trips to come, and a firm one stops counting after the day that it starts. It can ask for 200 in all, including those that it withdraws.
- Miles are counted in a straight line, or through the Corinth Canal between the Ionian and the Aegean.
- Two yachts can't share a name, whatever its case, accents or spaces, and a Greek capital counts as the Latin one that it looks like. One that's laid up keeps its pairings, which can still be accepted.
- A proposal holds its two trips and its yacht, just as a firm pairing does. The yacht also gets a cleaning day when it comes home.
- While a trip is in a pairing, its party can edit only its contact details and its other start dates.
- A yacht can't be moved, or lose berths that are needed, until its pairings are over.
- A party may decline until the pairing is firm, even after accepting. That ends the pairing and frees both trips and the yacht. Once it's firm, only a broker can change it or call it off.
- A lapsed offer holds its trips and its yacht until it's declined, called off or given new dates.
- A pairing keeps the fee that it was proposed with, whatever the brokers set later.
- The brokers' tables list the newest 2,000 rows, and every older trip or pairing that's still to come or under way.
- Two trips match if a yacht that suits them is free on dates that suit both. The 30 best are listed: pairs that haven't been tried, then the largest savings, then the soonest. The smallest yacht that fits is suggested.
- A near miss lacks only a yacht, or has a suitable yacht in the fleet and dates that are 1 or 2 days off.
- A party is emailed when its offer is made, changed, firm, called off, or declined by the other party. News of a trip replaces any that hasn't been sent yet. Brokers get no mail.
- Disabling an account withdraws its trips. One that's in a pairing is withdrawn if that's declined or called off. Enabling the account brings none back.

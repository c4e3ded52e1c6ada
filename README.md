# Sail It Back

A one-way yacht charter usually carries a fee for a crew to bring the boat home. This web app pairs a party sailing one way between Greek islands with another that will sail the same yacht back, so that neither pays it.

- **A party** gives its ports, head count and trip length, and ticks the days that it could start on. It's emailed when there's an offer, which it accepts or declines. It can still change its head count through the pairing's first day, if the yacht has the berths.
- **A broker** sees the matches, the near misses and the fees saved, and proposes a yacht and dates. The desk warns of any pairing whose yacht is laid up or whose party is disabled. Brokers also keep the fleet and set the fee.
- **Each yacht has a calendar** of ordinary charters and yard time, which matches and offers keep clear of. Brokers add those entries one at a time or paste a season, and see the whole fleet a month at a time.

NOTES.md has the rules.

## Starting it

    ADMIN_EMAIL=you@example.com ADMIN_PASSWORD=a-long-password stet run --watch

Open http://127.0.0.1:8081, sign in as that admin, who is also a broker, and add a yacht under Fleet. Anyone can join as a sailor, with a code that's mailed to them, and `stet run` prints the mail. Admins give out roles under People, and can demote or disable each other.

To see a match, base a yacht in Athens. Have one sailor ask for 7 nights from Athens to Mykonos, and another for the way back, starting 9 days later.

`stet prove` checks the proofs, and `stet test --scripts` runs the tests. They need Node 22.15 or later, and four scripts need Python 3.

## What's proved
**No change that the server can make breaks these.**
- The second trip starts where the first ends, and ends where the first began.
- The yacht is based where the first trip starts, and has berths for either party, until the pairing is over. That's the day after the second party leaves.
- Each party is offered its own route and trip length, on one of its own start dates. A day that has passed or a laid-up yacht is never offered.
- No pairing becomes firm while its yacht is laid up or either party's account is disabled.
- Changing a pairing's dates, or moving it to another yacht, clears both acceptances.
- While a party's acceptance stands, its yacht keeps her name, model, berths and home port. That stops when the pairing is over, so a past pairing shows the yacht as she is today.
- A lapsed offer can't be accepted, and a firm pairing can't be changed or called off after its first day.
- No start date is added to a trip whose pairing is firm and past its first day. That other trips still take new dates is only tested.
- While a trip is in a pairing, the two have the same head count. Only its party changes that, and not after the pairing's first day. The change leaves the pairing's yacht, dates, fee and answers alone, and doesn't end it.
- Nobody answers for another party, or edits its plans. Only a broker makes, changes or calls off an offer, keeps the fleet or a calendar, or sets the fee.
- Only its party or a broker withdraws a trip. The one exception is that a sailor's decline withdraws the disabled account's trip that it frees.
- No yacht is held for two pairings without a whole day between them, no trip is in two pairings at once, and no account is paired with itself.
- No pairing shares a day with an entry on its yacht's calendar, whichever came first, unless it has been declined or called off. That counts the cleaning day after the pairing, and after a charter.
- No change to a calendar alters a firm pairing.
- A pairing that has been declined or called off stays that way, with the head counts that it had.
- A disabled account gets no new or changed offer, and its trip is withdrawn when its pairing is declined or called off. Withdrawing its other trips as it's disabled is only tested.
- An account that has 200 trips can't add another.

**These are proved of the code that answers a party or a broker.**
- A pairing is called firm, under way or sailed just when both parties have accepted its current dates and yacht, and it hasn't been declined or called off. The same goes for a party's offer and its trip.
- While a trip is in a pairing, the offer that its party is sent has that pairing's dates, yacht, fee and answers. The wording of the yacht's model and berths is only tested.
- Accepting succeeds just when the party sends those terms back unchanged, the offer hasn't lapsed or ended, the yacht is in service and neither account is disabled. There's no other way to record an acceptance.
- No edit of a trip changes any pairing's yacht, dates, fee or answers, or ends one.
- A pairing takes a party's new head count just when its first day hasn't passed, its yacht suits both parties, and the trip keeps its ports, length and offered date. The edit also has to pass the usual checks on a trip.
- A new head count adds one line to the pairing's history, with both numbers, and an edit that keeps the number adds none. The line's wording, and that nobody is mailed, is only tested.
- Laying up a yacht changes no pairing. Disabling an account changes no firm pairing, and leaves none of its trips in any other. That it spares other people's offers is only tested.
- Adding or editing an entry calls off each offer in its way, with no note, and touches no other pairing. It only succeeds if the broker has confirmed each of those on its current dates and yacht. Removing an entry or pasting a season changes no pairing.
- Removing an entry succeeds just when it's still as the broker saw it, and a paste that lists a bad line saves nothing. Refusing a stale edit, and telling which lines are bad, is only tested.
- A pairing has a reason for a warning just when it's on offer, firm or under way, and its yacht is laid up or a party is disabled. Gathering those into the desk's list, soonest first, is only tested.
- A new pairing gets the current fee for its route. The sums of fees are only tested.
- A broker is sent each pairing's true dates, answers and head counts.
- The rows that are picked for the brokers' tables include every trip and pairing that's still to come or under way, however many newer ones there are.
- A trip's last date is its start plus its nights. The cleaning date is the next day, and is before the second trip's start.
- The party name, phone number, notes and email address that are saved with a trip can be read only by that party or a broker. No reply or refusal gives them away when another sailor reads, adds, edits or withdraws a trip, counts its matches, or reads or answers an offer.
- None of those replies or refusals depends on the yachts' calendars, except the count of matches, which has to avoid clashes. That the count gives away no entry's kind or note is only tested.

**Where the proofs stop.**
- They take Stet's store and sign-in on trust, and say nothing of a call that panics, which saves nothing.
- They count from "today". Working out that date in Greece is only tested.
- They know a yacht by her place in the fleet list, and a party by its account. That two yachts can't share a name is only tested, and nothing stops one person from having two accounts.
- They end at the server's replies and at the dates that the page is given. Drawing those, and sending back what was drawn, is only tested.
- They start from a trip as it's saved. That this is what its party typed, head count included, is only tested.
- A sailor is never shown another party's head count, its reason for declining, the name or email address of its account, or that its account is disabled. All of that is only tested. The proofs about head counts and reasons cover just one of the ways that they could get into an offer.
- It's also only tested that a sailor can't call the brokers' queries, and that a party's details and an entry's note aren't copied elsewhere or mailed. Nothing checks how long a reply takes.
- They cover this release's changes, so they can't tell whether an earlier one let a yacht be edited under an acceptance, made a pairing firm that couldn't be sailed, or left a disabled account's trip on the desk.

## What's checked at run time
- The second trip starts after the cleaning day. That's checked whenever dates are received or put together, and it's proved that dates which pass leave a whole day with nobody aboard.
- Only a broker can set someone else's name. That's checked on every save, as the proved rules about changes are too.

## What's only tested
Everything else, including that a good request succeeds (apart from a party's answer), finding and ranking matches, the miles and fees, the limit of ten trips to come, the limits on entries, reading pasted lines, mail and its order, that an admin's removal ends the invitations to be a broker or an admin, and all that the page shows or keeps. The tests break each of the store's rules on purpose, and cover stale screens, people acting at once, lost replies, forged calls, dates that have passed, restarts, and data from before head counts could change. Drawn steps check the trip forms through reloads and Back, and People through invitations and changes of role. The secrecy tests play a scene twice with different secrets, and compare all that an outsider is sent. test/busy_season.py has the built server match 400 trips on one route while its fleet is booked up, and fails if that makes it four times slower. test/full_calendars.py does the same for 50 yachts of 50 entries each, and then pastes until each has 200. test/long_history.py has one paired party change its head count 2,000 times, and test/many_invitations.py disables an admin who has invited 5,000 more.

## Limits
It's made for a few hundred trips looking at once. The desk compares every two opposite trips, so with all of them on one route and the same 60 days, 660 take about a second, and with 2,000 it doesn't load. Anyone may join, so 200 made-up accounts could do that. Limiting it to invited people is one line in share/joining.stet.

Disabling or demoting an admin ends the invitations to be a broker or an admin that are still waiting, but not the accounts that have accepted. So look through People for any that the admin let in or promoted. An invitation that outlived an admin under an earlier release also stays, until it's deleted or another admin is disabled or demoted.

An unsaved trip form, with its phone number and notes, stays in that browser's storage after a sign-out, though no other account is shown it. If that storage fills up, the form warns that it wasn't all kept. That warning lasts through a reload or Back, but not if the form is opened afresh.

Once a wait of 4 or 5 days has been offered, a release that allowed only 3 can't open the data. Nor can a release from before the calendar, while there's an entry, or one from before head counts could change, once a paired party has changed its own.

A pairing's history has no limit, and each change saves all of it again. 2,000 changes of head count take about 5 seconds in all, and 20,000 take 4 minutes, so a paired party that scripted them could slow the server until its account is disabled.

Entries that have ended are kept until a broker removes them, and matching doesn't read them.

These smaller faults are known, and stay as they are:
- The Call off dialog says that both trips go back to looking, even if a party is disabled or has no date left.
- The desk lists 30 near misses without saying that there are more, and pairs that match in the other order count among them.
- Searching Pairings misses a last day or a saving, and searching Fleet misses "Laid up".
- A party name written right to left is drawn between the head count and "people".
- Mail is given up after about three days of failing.

## Reading the code
- share/ has what the server and the page both use. Start with schedules.stet, for the cleaning day, and entries.stet, for what a clash is.
- src/ is the server. pairing.stet is a pairing, state.stet, pairing_rules.stet and calendar_rules.stet have the rules, access.stet says who may see what, privacy.stet proves what a sailor can't learn, and matching.stet finds the matches. calendar.stet saves entries, and seasons.stet reads a paste.
- site/ is the page, which starts in site/src/app.stet. Its coastline is a sketch, and no use for navigation.

The page uses Stet's look, data tables, dialogs, drafts, menus, toasts, tooltips and icons. It leaves out the combobox, since 21 ports or a fleet's names fit a select; zoomable, since each chart frames its own routes; and tabs, since each screen has an address. Stet's date picker wasn't available, so the calendar of start dates is made of checkboxes. The fleet's calendar is a data table with a grid of bars in each row, which become a list on a phone.

## Putting it online
Stet's pages are experimental, and `stet doc KNOWN.pages` lists their known bugs.

For a hosting service, run `stet release --verify --target x86_64-linux-gnu` and then `stet deploy docker`, which adds a Dockerfile and out/backup. Ship everything in out/, and give it these settings. `stet doc DEPLOY BACKUPS` has the rest.
- HOST=0.0.0.0 serves other machines, and PORT is 8080 by default. HOSTS lists the names that people call it by, separated by commas, such as notes.example.com or a router's nas.lan or nas.fritz.box. The server refuses any other, apart from an address or a local name such as localhost.
- STET_BEHIND_PROXY=https says that a proxy in front of it handles TLS. With no proxy, as on a local network, set it to `none`. Passwords and cookies then travel unencrypted.
- DATA is the folder that it saves in, which has to be on a disk that lasts. After the first start, set DATA_THERE=1, so that it won't start empty if that disk is missing. Back it up with `out/backup --from FOLDER --to NEW_FOLDER`, and never with cp.
- ADMIN_EMAIL and ADMIN_PASSWORD add an admin. Use an address that's yours, since its mail can reset the password. If no admin can sign in, a new address adds another.
- SMTP is the mail relay's HOST:PORT, and SMTP_LOGIN is user:password@HOST if it needs a login. MAIL_FROM is the sender's address, and SITE_URL is where a mail's links lead. Nobody can join until those are set. To try the built server on your own machine, SMTP=log prints the mail instead.

# Sail It Back

A one-way yacht charter usually carries a fee for a crew to bring the boat home. This web app pairs a party sailing one way between Greek islands with another that will sail the same yacht back, so that neither pays it.

Each party gives its ports, head count, trip length and possible start dates. A broker sees which trips match and what they would save, and proposes a yacht and dates. Both parties are emailed, and the pairing is firm once both have accepted. Brokers also keep the fleet, set the fee, and put ordinary charters and yard time on each yacht's calendar, which pairings keep clear of.

NOTES.md has the rules in full.

## From an empty server to a firm pairing
Start the server from this folder. It prints each mail, in place of sending it.

    ADMIN_EMAIL=admin@example.com ADMIN_PASSWORD=a-long-password stet run --watch

Then open http://127.0.0.1:8081. You'll play three people, so between steps choose **Sign out** from the menu at the top right.

1. Sign in as `admin@example.com` with `a-long-password`. An admin is also a broker. Under **Fleet**, press **Add a yacht**, and add Kyma, a Bavaria 46 that's based at Athens and has 6 berths.
2. Press **Create an account**, and join as Ann, with `ann@example.com`, the same password, and the code that the server then prints. Press **Plan a trip**, and ask for Athens to Mykonos, for 4 people and 7 nights. Tick the day that's 7 days from today, name the party Ann, and press **Send to the broker**.
3. Join as Bo in the same way, with `bo@example.com`. Ask for Mykonos to Athens, for 6 people and 7 nights, and name the party Bo. Tick the day that's 9 days after Ann's, which leaves a day to clean the yacht.
4. Sign in as the admin. The desk shows one match, which **saves €1,484**. Press **Propose**, and then **Send to both parties**.
5. Sign in as Ann, open her trip, and press **Accept these dates**. Then do the same as Bo.

Both trips now say **Firm**, and each party has saved €742. That's the fee that a new server starts with: €250, plus €6 for each of the 82 miles.

## What's proved
`stet prove` shows that these hold for every input. The claims in the code prove some smaller rules too.

No change that the server can make breaks these rules:
- The second trip starts where the first ends, and brings the yacht home. She has berths for either party until the pairing is over.
- Each party is offered its own route and trip length, on one of its own start dates that hasn't passed.
- No yacht is held for two pairings without a whole day between them, or on a day that her calendar takes. No trip is in two pairings at once, and no account is paired with itself.
- Changing a pairing's dates or yacht clears both acceptances. While an acceptance stands, the yacht keeps her name, model, berths and home port, until the pairing is over.
- While a yacht is laid up or an account is disabled, it's in no new offer, and none of its pairings becomes firm.
- After a pairing's first day, it can't be accepted or take a new head count. If it's firm, it can't be changed or called off, and its trips gain no start date.
- Nobody answers for another party, or edits its plans. Only a broker makes, changes or calls off an offer, keeps the fleet or a calendar, or sets the fee.

These are proved of the server's answers:
- A pairing is sent as firm, under way or sailed just when both parties have accepted its current dates and yacht, and it hasn't been declined or called off.
- A party's acceptance succeeds just when it sends back the terms that are on offer, the offer hasn't lapsed or ended, the yacht is in service and neither account is disabled.
- Editing a trip leaves every pairing's yacht, dates, fee and answers alone, and ends none. Laying up a yacht, disabling an account or changing a calendar never alters a firm pairing.
- A calendar entry calls off only the offers in its way, and only those that the broker has confirmed.
- No reply or refusal about a trip or an offer gives another sailor the party name, phone number, notes or email address that are saved with a trip.

The proofs take Stet's store and sign-in on trust, and say nothing of a call that panics, which saves nothing. They cover what this release changes, and not what an earlier one saved. They know a party only by its account, so they can't stop one person from having two.

## What's checked as it runs
The second trip has to start after the cleaning day, which is checked whenever dates are received or put together. Only a broker can set someone else's name, which is checked on every save, as the proved rules about changes are too.

## What's only tested
`stet test --scripts` runs the tests. It and `stet prove` need Node 22.15 or later, and four scripts need Python 3. These are tested, and not proved:
- The right matches are found and ranked, with the right miles and fees, and "today" is the date in Greece.
- A good request succeeds, apart from a party's answer, and a trip is saved as its party typed it.
- The page shows what the server sent, sends back what it showed, and keeps an unsaved form.
- A sailor can't call the brokers' queries, or learn another party's head count, account, reason for declining, or that it's disabled. A party's details and an entry's note aren't copied elsewhere or mailed. Nothing checks how long a reply takes.
- Disabling an account withdraws its unpaired trips and spares other people's offers, and removing an admin ends the invitations to be a broker or an admin.
- The right mail is sent in the right order, and the desk gathers its warnings.
- Pasted lines are read rightly, two yachts can't share a name, and the limits on entries and on trips to come hold.

The tests also break each of the store's rules on purpose, follow the example above, and cover stale screens, people acting at once, lost replies, restarts and old data. The scripts in test/ give the built server 400 trips on one route, full calendars, 2,000 changes of head count and 5,000 invitations.

## Limits
It's made for a few hundred trips looking at once. The desk compares every two opposite trips, so with all of them on one route and the same 60 days, 660 take about a second, and with 2,000 it doesn't load. Anyone may join, so 200 made-up accounts could do that. Limiting it to invited people is one line in share/joining.stet.

Disabling or demoting an admin ends the invitations to be a broker or an admin that are still waiting, but not the accounts that have accepted. So look through People for any that the admin let in or promoted. An invitation that outlived an admin under an earlier release also stays, until it's deleted or another admin is disabled or demoted.

An unsaved trip form, with its phone number and notes, stays in that browser's storage after a sign-out, though no other account is shown it. If that storage fills up, the form warns that it wasn't all kept. That warning lasts through a reload or Back, but not if the form is opened afresh.

Once a wait of 4 or 5 days has been offered, a release that allowed only 3 can't open the data. Nor can a release from before the calendar, while there's an entry, or one from before head counts could change, once a paired party has changed its own.

A pairing's history has no limit, and each change saves all of it again. 2,000 changes of head count take about 5 seconds in all, and 20,000 take 4 minutes, so a paired party that scripted them could slow the server until its account is disabled.

Entries that have ended are kept until a broker removes them, and matching doesn't read them.

These smaller faults are known, and stay as they are:
- The Call off dialog says that both trips go back to looking, even if a party is disabled or has no date left.
- The desk lists 30 near misses without saying that there are more, and pairs that match in the other order count among them.
- Searching Pairings misses a last day or a saving, and searching Fleet misses "Laid up".
- A party name written right to left is drawn between the head count and "people".
- Mail is given up after about three days of failing.

## Reading the code
- share/ has what the server and the page both use. Start with schedules.stet, for the cleaning day, and entries.stet, for what a clash is.
- src/ is the server. pairing.stet is a pairing, and matching.stet finds the matches. `State.rules` in state.stet lists the store's rules by subject, and the three *_rules.stet files have most of them. access.stet says who may see what, and privacy.stet proves what a sailor can't learn.
- Also in src/, paired_edits.stet says what a paired party may edit, and disabling.stet what becomes of a disabled account's trips. calendar.stet saves entries, and seasons.stet reads a paste.
- site/ is the page, which starts in site/src/app.stet. Its coastline is a sketch, and no use for navigation.
- Scenes start from src/cast.tests, and the scripts from test/harness.py.

The page uses Stet's look, data tables, dialogs, drafts, menus, toasts, tooltips and icons. It leaves out the combobox, since 21 ports or a fleet's names fit a select; zoomable, since each chart frames its own routes; and tabs, since each screen has an address. Stet's date picker wasn't available, so the calendar of start dates is made of checkboxes. The fleet's calendar is a data table with a grid of bars in each row, which become a list on a phone.

## Putting it online
Stet's pages are experimental, and `stet doc KNOWN.pages` lists their known bugs.

For a hosting service, run `stet release --verify --target x86_64-linux-gnu` and then `stet deploy docker`, which adds a Dockerfile and out/backup. Ship everything in out/, and give it these settings. `stet doc DEPLOY BACKUPS` has the rest.
- HOST=0.0.0.0 serves other machines, and PORT is 8080 by default. HOSTS lists the names that people call it by, separated by commas, such as notes.example.com or a router's nas.lan or nas.fritz.box. The server refuses any other, apart from an address or a local name such as localhost.
- STET_BEHIND_PROXY=https says that a proxy in front of it handles TLS. With no proxy, as on a local network, set it to `none`. Passwords and cookies then travel unencrypted.
- DATA is the folder that it saves in, which has to be on a disk that lasts. After the first start, set DATA_THERE=1, so that it won't start empty if that disk is missing. Back it up with `out/backup --from FOLDER --to NEW_FOLDER`, and never with cp.
- ADMIN_EMAIL and ADMIN_PASSWORD add an admin. Use an address that's yours, since its mail can reset the password. If no admin can sign in, a new address adds another.
- SMTP is the mail relay's HOST:PORT, and SMTP_LOGIN is user:password@HOST if it needs a login. MAIL_FROM is the sender's address, and SITE_URL is where a mail's links lead. Nobody can join until those are set. To try the built server on your own machine, SMTP=log prints the mail instead.

# Sail It Back

A one-way yacht charter usually carries a fee for a crew to bring the boat home. This web app pairs a party sailing one way between Greek islands with another that will sail the same yacht back, so that neither pays it.

- **A party** gives its ports, head count and trip length, and ticks the days that it could start on. It's emailed when there's an offer, which it accepts or declines.
- **A broker** sees the matches, the near misses and the fees saved, and proposes a yacht and dates. Brokers also keep the fleet and set the fee.

NOTES.md has the rules, and the questions that the brief left open.

## Starting it

    ADMIN_EMAIL=you@example.com ADMIN_PASSWORD=a-long-password stet run --watch

Open http://127.0.0.1:8081, sign in as that admin, who is also a broker, and add a yacht under Fleet. Anyone can join as a sailor, with a code that's mailed to them, and `stet run` prints the mail. Admins give out roles under People, and can demote or disable each other.

To see a match, base a yacht in Athens. Have one sailor ask for 7 nights from Athens to Mykonos, and another for the way back, starting 9 days later.

`stet prove` checks the proofs, and `stet test --scripts` runs the tests. They need Node 22.15 or later, and one script needs Python 3.

## What's proved
No change that the server can make breaks these. The proofs take Stet's store on trust.
- The second trip starts where the first ends, and ends where the first began.
- The yacht is based where the first trip starts, and has berths for either party, until the pairing is over. Working out when that is is only tested.
- Each party is offered its own route and trip length, on one of its own start dates.
- A pairing's status is firm just when it hasn't ended and both parties have accepted its current dates and yacht. Changing either clears both acceptances.
- Nobody answers for another party, or edits its plans. Only a broker makes, changes or calls off an offer, keeps the fleet or sets the fee.
- No yacht is held for two pairings without a whole day between them.
- A pairing that has been declined or called off stays that way.

Three rules are checked on every save instead: the second trip starts after the cleaning day, a trip is in only one pairing at a time, and nobody is paired with themselves. It's proved that dates which pass the first leave a whole day with nobody aboard.

The one function that can read a party's saved name, phone number and notes is proved to give them only to that party or a broker.

## What's only tested
Everything else, including that a good request succeeds, finding and ranking matches, the miles and fees, lapsing, mail, what each reply gives away, and all that the page shows. The tests cover stale screens, people acting at once, lost replies, forged calls, dates that have passed and restarts. test/busy_season.py has the built server match 400 trips on one route.

## Reading the code
- share/ has what the server and the page both use. Start with schedules.stet, for the cleaning day.
- src/ is the server. pairing.stet is a pairing, state.stet and pairing_rules.stet have the rules, access.stet says who may see what, and matching.stet finds the matches.
- site/ is the page, which starts in site/src/app.stet. Its coastline is a sketch, and no use for navigation.

The page uses Stet's look, data tables, dialogs, menus, toasts and icons. It leaves out the combobox, since 21 ports fit a grouped select; zoomable, since each chart frames its own routes; tabs, since each screen has an address; and tooltips, since the dates are written out. Stet's date picker wasn't available, so the calendar of start dates is made of checkboxes.

## Putting it online
Stet's pages are experimental, and `stet doc KNOWN.pages` lists their known bugs.

For a hosting service, run `stet release --verify --target x86_64-linux-gnu` and then `stet deploy docker`, which adds a Dockerfile and out/backup. Ship everything in out/, and give it these settings. `stet doc DEPLOY BACKUPS` has the rest.
- HOST=0.0.0.0 serves other machines, and PORT is 8080 by default. HOSTS lists the names that people call it by, separated by commas, such as notes.example.com or a router's nas.lan or nas.fritz.box. The server refuses any other, apart from an address or a local name such as localhost.
- STET_BEHIND_PROXY=https says that a proxy in front of it handles TLS. With no proxy, as on a local network, set it to `none`. Passwords and cookies then travel unencrypted.
- DATA is the folder that it saves in, which has to be on a disk that lasts. After the first start, set DATA_THERE=1, so that it won't start empty if that disk is missing. Back it up with `out/backup --from FOLDER --to NEW_FOLDER`, and never with cp.
- ADMIN_EMAIL and ADMIN_PASSWORD add an admin. Use an address that's yours, since its mail can reset the password. If no admin can sign in, a new address adds another.
- SMTP is the mail relay's HOST:PORT, and SMTP_LOGIN is user:password@HOST if it needs a login. MAIL_FROM is the sender's address, and SITE_URL is where a mail's links lead. Nobody can join until those are set. To try the built server on your own machine, SMTP=log prints the mail instead.

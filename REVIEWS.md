# Reviews

## 8 January 2027, at d6f636b
Two small bugs, both in what the page says. I found no lost data, leak, panic or wrong pairing.

### Bugs
Ann and Bo are as in the ticket's cases, and the offer is Kyma on 5 and 14 June 2027.

**1. A sailed trip asks for new dates, saves them, and is never matched on them.**
- *Input:* The offer is firm. On 6 July, Ann opens Edit on her sailed trip, ticks 7 August and saves. Cy then asks for Mykonos to Athens, 7 nights, from 16 August.
- *Right answer:* She isn't told that a broker can offer new dates for this trip. NOTES.md says that a firm pairing can't be changed or called off after its first day, so none ever can.
- *What it did:* The notice ends "You can add other dates for the broker to offer." The date is saved with no warning, and her trip lists it under "Could start on". But the desk has no match or near miss, Cy's count is 0, and the pairing's page has no buttons, so she waits for an offer that can't come. The same date on a new trip matches Cy's.

**2. A party name that's written right to left is drawn between the head count and its noun.**
- *Input:* Bo names his party "משפחת כהן", with 5 people, and opens his trip in Chromium.
- *Right answer:* The name, and then "5 people · 7 nights", as for any other name.
- *What it did:* From the left, the line under the heading reads "5 ·", the name, and then "people · 7 nights". What's saved is right.

### Known gaps, for the owner to decide
- **Made-up accounts can take the desk away.** With 200 accounts of 10 trips each, on one route and the same 60 days, matching runs out of its memory limit after 6 s, and the whole desk says just "Something went wrong." 1,000 such trips take 2.7 s, and 300 take 0.25 s.
- **One paired party can keep the server busy.** Nothing stopped 22,500 changes of head count in 6 minutes. The server wrote 6.7 GB to disk for them, though its folder stayed near 50 MB, and the pairing's page grew to 2 MB. The desk stayed quick, and the pairing could still be called off after a restart.
- **A late joiner can cost the other party a firm pairing.** Bo can't go from 6 people to 7 on Kyma, though the ticket allows 1 to 12. The only way is a larger yacht, which clears Ann's acceptance too. NOTES.md asks about this.

### What I tried
- **The built server:** 9,600 random steps by 14 sailors and a broker, four at a time, with four kills. After every 160, I checked berths, head counts, clashes, firmness and the fees saved, and compared the matches with a search of my own. Also strangers, two admins disabling each other at once, joining with an invited address, a second server on the same data, and a data file cut short.
- **Text and sizes:** pastes with a byte order mark, odd line ends, stray tabs, Greek names and the years 0 and 9999; 50 yachts of 200 entries each; and head counts from 0 to 13.
- **Mail:** a relay that refuses, defers or hangs on some addresses. Other people's mail still came, 46 s late at worst.
- **The page,** in scenes and in Chromium at 1,280 and 390 pixels: an edit from a stale tab, pages left open over the first day's midnight, new dates for a lapsed offer, a double click, a lost reply while confirming an entry, the calendar's bars, and 900 random steps.
- **The proofs:** in a copy, I made an offer carry the other party's head count, account name and reason for declining, and made every trip save 4 people. `stet prove` still passed, so README.md now calls those only tested. The program as committed does none of them.

## 8 January 2027, a second look, at 68880ff
Four small bugs, all on the page, of which the first loses part of an edit. I found no leak, panic or wrong pairing. The code hasn't changed since the review above, so its two bugs still stand.

### Bugs
**1. A reload brings back an edit without its start dates, and doesn't say so.**
- *Input:* Ann's trip has 4 people and could start on 5 or 12 June, and isn't paired. On its Edit page in Chromium, she types 3 people, unticks 12 June, ticks 19 June, and presses "Later month" and then "Earlier month". She reloads the page, and presses Save.
- *Right answer:* The whole edit comes back, as it does if she never turns the month. Or else she's told that it hasn't, as she is if she leaves the calendar on another month.
- *What it did:* The form came back with her 3 people and the old dates, and no notice. It saved 3 people on 5 or 12 June, so she can be offered the day that she unticked, and not the one that she added. Following a link and pressing Back also drops the ticks.

**2. A party is told to wait for new dates that can't come.**
- *Input:* Ann's only start date is 5 June. The offer is made, she accepts, and Bo doesn't answer. On 6 June she opens her trip.
- *Right answer:* She's told that she has to add a start date. A broker can only offer one of her own, and can't edit her trip.
- *What it did:* It says "Wait for new dates, or decline to be matched again", and neither works. The broker's Change dialog has nothing to pick, and says "No yacht is free on any dates that suit both parties", though Avra has nothing on her calendar. Decline says that her trip "goes back to looking for a match", but it goes to "Dates passed". Only then is she told that she needs a later date.

**3. Calling off promises that a trip will be matched again, and withdraws it for good.**
- *Input:* The offer is firm, and Bo's account is then disabled. A broker opens the pairing, and presses "Call off".
- *Right answer:* The dialog says that Bo's trip will be withdrawn, which is the rule in NOTES.md and can't be undone.
- *What it did:* It says "both trips go back to looking for a match", and nothing on the pairing's page says that Bo is disabled. His trip is withdrawn, and stays so once he's enabled.

**4. The search of pairings and of the fleet misses words that are in a row.**
- *Input:* Search Pairings for "21 Jun" or "€1,484", while a row reads "5 Jun – 21 Jun 2027" and "€1,484". Or search Fleet for "laid", while a row reads "Avra Laid up".
- *Right answer:* That row. Requests finds a trip by its last day.
- *What it did:* No rows, so a broker who asks which pairings end on a day, or which yachts are laid up, is shown none.

### Gaps, for the owner to decide
- **Pairs that already match can push every real near miss off the desk.** With yachts only in Athens, I added six trips each way on the same six Saturdays. Their 36 matches also count as near misses in the other order ("No yacht for 4 is free in Mykonos"), and took all 30 places. A pair that missed by one day vanished, and nothing says that this list is cut short, as it does for matches.
- **A firm party can miss that its yacht is laid up.** There's no mail, as NOTES.md says, and "Your trips", where it lands, still reads just "Firm" and "You've saved €742". It has to open the trip to find out.
- **Mail isn't kept through a long outage.** A firm pairing was called off while the relay was down. After 64 hours the letter still came, but after 86 it didn't.
- **Disabling an admin leaves their invitations good.** An admin invited a second address as an admin, and was then disabled. That link still set a password for the new admin.

### What I tried
- **An upgrade:** data from the first release (239129f), with open, firm and declined offers and a disabled party, opened by this one. An offer was accepted from a page that was left open across the upgrade.
- **Accounts and settings:** inviting an address that's taken, invited, disabled or of a higher rank; changing a role under an open page; signing in as someone else once a session has ended; ADMIN_EMAIL naming a sailor or an invitee; starting with no mail settings and adding them later; and Greek and accented addresses through a relay.
- **Chromium:** reload and Back in the trip forms, double clicks on buttons that move, the tables' searches, the longest names and trips from 320 to 1,280 pixels, dark mode, a Los Angeles clock, odd months and years, and a paste of 500 lines with the longest notes.
- **Scenes:** a trip's dates edited from two places at once, and saving again after two minutes of lost replies. That adds a second trip, but only after the page has said to check.
- **Not tried:** the Dockerfile and out/backup, since this toolchain lacks the part that `stet deploy` needs. `stet release` passed, but couldn't do `--verify` for a like reason.

# Reviews

## 8 January 2027, at d6f636b
Two small bugs, both in what the page says. I found no lost data, leak, panic or wrong pairing.

### Bugs
Ann and Bo are as in the ticket's cases, and the offer is Kyma on 5 and 14 June 2027.

**1. A sailed trip asks for new dates, saves them, and is never matched on them.**
- *Input:* The offer is firm. On 6 July, Ann opens Edit on her sailed trip, ticks 7 August and saves. Cy then asks for Mykonos to Athens, 7 nights, from 16 August.
- *Right answer:* She isn't told that a broker can offer new dates for this trip. NOTES.md says that a firm pairing can't be changed or called off after its first day, so none ever can.
- *What it did:* The notice ends "You can add other dates for the broker to offer." The date is saved with no warning, and her trip lists it under "Could start on". But the desk has no match or near miss, Cy's count is 0, and the pairing's page has no buttons, so she waits for an offer that can't come. The same date on a new trip matches Cy's.

**2. A party name that's written right to left is drawn between the head count and its noun.**
- *Input:* Bo names his party "משפחת כהן", with 5 people, and opens his trip in Chromium.
- *Right answer:* The name, and then "5 people · 7 nights", as for any other name.
- *What it did:* From the left, the line under the heading reads "5 ·", the name, and then "people · 7 nights". What's saved is right.

### Known gaps, for the owner to decide
- **Made-up accounts can take the desk away.** With 200 accounts of 10 trips each, on one route and the same 60 days, matching runs out of its memory limit after 6 s, and the whole desk says just "Something went wrong." 1,000 such trips take 2.7 s, and 300 take 0.25 s.
- **One paired party can keep the server busy.** Nothing stopped 22,500 changes of head count in 6 minutes. The server wrote 6.7 GB to disk for them, though its folder stayed near 50 MB, and the pairing's page grew to 2 MB. The desk stayed quick, and the pairing could still be called off after a restart.
- **A late joiner can cost the other party a firm pairing.** Bo can't go from 6 people to 7 on Kyma, though the ticket allows 1 to 12. The only way is a larger yacht, which clears Ann's acceptance too. NOTES.md asks about this.

### What I tried
- **The built server:** 9,600 random steps by 14 sailors and a broker, four at a time, with four kills. After every 160, I checked berths, head counts, clashes, firmness and the fees saved, and compared the matches with a search of my own. Also strangers, two admins disabling each other at once, joining with an invited address, a second server on the same data, and a data file cut short.
- **Text and sizes:** pastes with a byte order mark, odd line ends, stray tabs, Greek names and the years 0 and 9999; 50 yachts of 200 entries each; and head counts from 0 to 13.
- **Mail:** a relay that refuses, defers or hangs on some addresses. Other people's mail still came, 46 s late at worst.
- **The page,** in scenes and in Chromium at 1,280 and 390 pixels: an edit from a stale tab, pages left open over the first day's midnight, new dates for a lapsed offer, a double click, a lost reply while confirming an entry, the calendar's bars, and 900 random steps.
- **The proofs:** in a copy, I made an offer carry the other party's head count, account name and reason for declining, and made every trip save 4 people. `stet prove` still passed, so README.md now calls those only tested. The program as committed does none of them.

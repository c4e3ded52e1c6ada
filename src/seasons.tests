import tasks
import test_tabs { css }
import server/scenarios
import server/scenarios { anonymous }
import ../share/dates { date, june, march }
import ../share/entries { charter, yard }
import ./cast { Cast }
import ./fleet { yacht }
import ./main { play }
import ./pairing_rules { unpaired }

const four_lines = """
  Kyma, 2027-07-03, 2027-07-10, charter, Meyer, paid

  KYMA, 2027-07-10, 2027-07-17, Charter
  kyma, 2027-07-03, 2027-07-10, charter, again
  """

const three_bad_lines = """
  Zefyros, 2027-07-03, 2027-07-10, charter
  Avra, 2027-06-28, 2027-06-31, yard
  Kyma, 2027-06-13, 2027-06-13, yard
  """

fn paste_as(client: scenarios.TestClient, text: Str) -> Pasted {
  client.send(Server.seasons.paste(text))
}

test "a broker can paste a list, and paste it again, and nobody else can" with scenarios {
  play(() => {
    cast = Cast()
    expect paste_as(cast.ann, four_lines) fails e and e.kind is :forbidden
    expect paste_as(anonymous(), four_lines) fails e and e.kind is :signed_out
    expect paste_as(cast.broker, four_lines) == :saved(2, 1)
    expect paste_as(cast.broker, four_lines) == :saved(0, 3)
  })
}

test "if any line is bad or clashes, each is listed, and nothing is saved or called off"
    with scenarios {
  (is_firm, status) = each((false, "Proposed"), (true, "Firm"))
  play(() => {
    cast = Cast()
    _ = if is_firm { cast.make_firm() } else { cast.propose() }
    expect paste_as(cast.broker, "{four_lines}\n{three_bad_lines}") == :refused([
      BadLine { number: 5, reason: "No yacht is called “Zefyros”." },
      BadLine {
        number: 6,
        reason: "“2027-06-31” isn't a date that exists, written like 2027-07-03.",
      },
      BadLine {
        number: 7,
        reason: "This clashes with a pairing. {status}: The Lindqvists, then Cork Sailing Club, Athens ⇄ Mykonos. It needs Kyma for 5 Jun – 22 Jun 2027, with cleaning.",
      },
    ])
    expect cast.offer(:outbound).status.label == status
    expect paste_as(cast.broker, four_lines) == :saved(2, 1)
  })
}

test "the page lists the bad lines and keeps the text, or says how many were added"
    with scenarios, test_tabs {
  play(() => {
    cast = Cast()
    _ = cast.propose()
    (tab, field) = (cast.broker.open_tab("/calendar?month=2027-07"), "Up to 500 lines")
    tab.click("Paste a season")
    tab.type(field, "\n{four_lines}\n{three_bad_lines}")
    tab.click("Add these lines")
    expect tab.texts(css(".bad-lines strong")) == ["Line 6:", "Line 7:", "Line 8:"]
    expect tab.is_visible("Line 6: No yacht is called “Zefyros”.")
    expect tab.value(field) == "\n{four_lines}\n{three_bad_lines}"

    tab.type(field, four_lines)
    tab.click("Add these lines")
    expect tab.is_visible("Added 2 and skipped 1.")
    expect tab.texts(css(".bars li"))
      == ["Meyer, paid · Charter: 3 Jul – 10 Jul 2027", "Charter: 10 Jul – 17 Jul 2027"]
  })
}

test "a list that's pasted twice at once is added once" with scenarios {
  set_time_limit(3m)
  simulate(only: [], () => play(() => {
    cast = Cast()
    (first, second) =
      tasks.all(() => paste_as(cast.broker, four_lines), () => paste_as(cast.broker, four_lines))
    expect [first, second].has(:saved(2, 1)) and [first, second].has(:saved(0, 3))
  }))
}

fn season_of(text: Str, db: State = unpaired()) -> Season {
  read_season(db, backend.fake_user("broker"), text, march(1))
}

fn reasons(text: Str, db: State = unpaired()) -> List<Text> {
  season_of(text, db).bad.map(it => "{it.number}: {it.reason}")
}

test "a note is the rest of its line, and a repeat doesn't replace it" {
  expect season_of(four_lines).fresh == [
    charter("kyma", date("2027-07-03"), date("2027-07-10"), "Meyer, paid"),
    charter("kyma", date("2027-07-10"), date("2027-07-17")),
  ]
}

test "in a line with a tab, commas are just text" {
  var db = unpaired()
  db.yachts.insert("sea", yacht("Sea, Sun", 6, :kos))
  text = " sea,sun \t2027-06-01\u{a0}\t 2027-06-02\tCHARTER\t Meyer, paid\tcash\t\r\n\t \t\r\nΚύμα,2027-06-01,2027-06-01,Yard,\r\n"
  expect season_of(text, db) == Season {
    fresh: [charter("sea", june(1), june(2), "Meyer, paid\tcash"), yard("kyma", june(1), june(1))],
  }
}

test "each kind of bad line has its reason" {
  var db = unpaired()
  db.yachts.insert("twin", yacht("AVRA", 6, :kos))
  lines: List<Text> = [
    "Kyma, 2027-06-01, 2027-06-02",
    "Avra, 2027-06-01, 2027-06-02, yard",
    "Kym, 2027-06-01, 2027-06-02, yard",
    "Kyma, 2027-6-1, 2027-06-02, yard",
    "Kyma, 2027-06-01, 2027-06-02, refit",
    "Kyma, 2027-07-10, 2027-07-09, yard",
    "Kyma, 2027-02-20, 2027-02-28, yard",
    "Kyma, 2027-03-01, 2028-03-01, yard",
    "Kyma, 2029-03-01, 2029-03-01, yard",
    "Kyma, 2027-06-01, 2027-06-02, yard, {"é".repeat(201)}",
    "Kyma, 2027-06-01, 2027-06-03, yard, {"é".repeat(200)}",
  ]
  expect reasons(lines.join("\n"), db) == [
    "1: A line needs a yacht, a first day, a last day, and charter or yard.",
    "2: More than one yacht is called “Avra”.",
    "3: No yacht is called “Kym”.",
    "4: “2027-6-1” isn't a date that exists, written like 2027-07-03.",
    "5: “refit” should be charter or yard.",
    "6: The last day can't be before the first.",
    "7: The last day has already passed.",
    "8: An entry can cover at most 366 days.",
    "9: The last day can be at most 730 days ahead.",
    "10: Keep the note to 200 characters.",
  ]
}

test "a line is skipped just if it has the same yacht, kind and days, even if they've passed" {
  var db = unpaired()
  db.entries.insert("ended", yard("kyma", date("2027-02-01"), date("2027-02-02")))
  db.entries.insert("coming", yard("kyma", june(2), june(3)))
  text = """
    Kyma, 2027-02-01, 2027-02-02, yard, {"x".repeat(201)}
    Kyma, 2027-06-02, 2027-06-03, yard
    Avra, 2027-06-02, 2027-06-03, yard
    Kyma, 2027-06-01, 2027-06-03, yard
    Kyma, 2027-06-02, 2027-06-04, yard
    Kyma, 2027-06-02, 2027-06-03, charter
    """
  season = season_of(text, db)
  expect season.skipped == 2 and season.fresh.size == 4 and season.bad.is_empty()
}

fn days_in_yard(name: Str, count: Size) -> Text {
  List
    .filled_by(count, i => dates.after(june(1), i))
    .map(day => "{name},{day},{day},yard\n")
    .join("")
}

test "earlier lines count toward a yacht's 200 entries" {
  var db = unpaired()
  db.entries.insert("saved", charter("kyma", june(1), june(1)))
  expect reasons(days_in_yard("Avra", 1) + days_in_yard("Kyma", 200), db)
    == ["201: Kyma can't have more than 200 entries that haven't ended."]
}

test "a paste has up to 500 lines that aren't blank" {
  text = days_in_yard("Kyma", 200) + "\n" + days_in_yard("Avra", 200)
  expect season_of(text + days_in_yard("Small", 100)).fresh.size == 500
  expect season_of(text + days_in_yard("Small", 101)) fails e and e.message.contains("at most 500")
}

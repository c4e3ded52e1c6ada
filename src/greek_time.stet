// A charter's dates are those in Greece, wherever its party lives.
import time { Date }
import tzdata

const athens = tzdata.load("Europe/Athens") else panic("tzdata has every zone")

pub fn today(now: Moment) -> Date { athens.to_local(now).date }

test "the day changes at midnight in Greece, in summer and in winter" {
  midnight =
    time.parse(each("2027-06-04T21:00:00Z", "2027-12-04T22:00:00Z")) else panic("that's a time")
  expect today(midnight - 1s).day == 4 and today(midnight).day == 5
}

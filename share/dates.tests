pub fn march(day: Int) -> Date { Date.of(2027, 3, day) else panic("that isn't in March") }
pub fn june(day: Int) -> Date { Date.of(2027, 6, day) else panic("that isn't in June") }
pub fn date(text: Str) -> Date { Date.parse(text) else panic("that's a date") }

expect long(june(5)) == "Sat 5 Jun 2027"
expect long(after(june(30), 4)) == "Sun 4 Jul 2027"
expect span(march(1), june(5)) == "1 Mar – 5 Jun 2027"
expect span(june(5), after(june(5), 366)) == "5 Jun 2027 – 5 Jun 2028"

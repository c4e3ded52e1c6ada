// The fee for a crew to bring a yacht home, which a pairing saves.
import json { Json }
import ./passages { Route }

// Money is in whole euros.
pub type CallOut = Int where 0 <= it <= 10_000, "Enter whole euros, up to 10,000."
pub type MileRate = Int where 0 <= it <= 100, "Enter whole euros, up to 100."

pub data Tariff { call_out: CallOut = 250, per_mile: MileRate = 6 }

pub Tariff is Json

pub fn Tariff.fee(self, route: Route) -> Int { @call_out + @per_mile * route.miles() }

pub fn euros(amount: Int) -> Text { "€{amount.with_commas()}" }

expect Tariff {}.fee(Route { from: :athens, to: :mykonos }) == 742
expect euros(1484) == "€1,484"

// The return fee, which every user may read and brokers set.
import calls { Edit }
import server/backend { Staff, User }
import ../share/fees { Tariff }
import ./state { State }

export query current(_: User, db: State) -> Tariff { db.tariff }

// allow(mass-assignment): A broker sets every field of the tariff.
export mutation update(_: Staff, edit db: State, change: Edit<Tariff>) -> Tariff {
  db.tariff = change.over(db.tariff)
  db.tariff
}

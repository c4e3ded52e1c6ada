// The ports that a trip can start and end at.

pub table Region | label: Str {
  saronic        | "Athens and the Saronic"
  cyclades       | "Cyclades"
  dodecanese     | "Dodecanese and Samos"
  sporades       | "Sporades"
  ionian         | "Ionian"
}

pub table Port | label: Str  | region: Region | latitude: F64 | longitude: F64 {
  aegina       | "Aegina"    | :saronic       | 37.75         | 23.43
  athens       | "Athens"    | :saronic       | 37.91         | 23.70
  hydra        | "Hydra"     | :saronic       | 37.35         | 23.47
  amorgos      | "Amorgos"   | :cyclades      | 36.83         | 25.86
  ios          | "Ios"       | :cyclades      | 36.72         | 25.27
  milos        | "Milos"     | :cyclades      | 36.72         | 24.45
  mykonos      | "Mykonos"   | :cyclades      | 37.46         | 25.32
  naxos        | "Naxos"     | :cyclades      | 37.11         | 25.37
  paros        | "Paros"     | :cyclades      | 37.09         | 25.15
  santorini    | "Santorini" | :cyclades      | 36.34         | 25.43
  syros        | "Syros"     | :cyclades      | 37.44         | 24.94
  kos          | "Kos"       | :dodecanese    | 36.89         | 27.30
  patmos       | "Patmos"    | :dodecanese    | 37.32         | 26.55
  rhodes       | "Rhodes"    | :dodecanese    | 36.45         | 28.23
  samos        | "Samos"     | :dodecanese    | 37.69         | 26.95
  alonissos    | "Alonissos" | :sporades      | 39.14         | 23.87
  skiathos     | "Skiathos"  | :sporades      | 39.16         | 23.49
  corfu        | "Corfu"     | :ionian        | 39.65         | 19.85
  kefalonia    | "Kefalonia" | :ionian        | 38.25         | 20.65
  lefkada      | "Lefkada"   | :ionian        | 38.83         | 20.71
  zakynthos    | "Zakynthos" | :ionian        | 37.78         | 20.90
}

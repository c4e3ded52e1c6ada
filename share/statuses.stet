// Where things stand, in the words and colors that the page shows.

pub table TripStatus | label: Str     | tone: Literal {
  looking            | "Looking"      | "primary"
  expired            | "Dates passed" | "neutral"
  withdrawn          | "Withdrawn"    | "neutral"
}

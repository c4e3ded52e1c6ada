// Where things stand, in the words and colors that the page shows.

pub table TripStatus | label: Str        | tone: Literal {
  looking            | "Looking"         | "primary"
  offered            | "Offer to answer" | "warning"
  accepted           | "Accepted"        | "primary"
  lapsed             | "Offer lapsed"    | "danger"
  firm               | "Firm"            | "success"
  sailed             | "Sailed"          | "neutral"
  expired            | "Dates passed"    | "neutral"
  withdrawn          | "Withdrawn"       | "neutral"
}

// A pairing has lapsed if its first day went by before both parties had accepted.
pub table PairingStatus | label: Str   | tone: Literal {
  proposed              | "Proposed"   | "warning"
  lapsed                | "Lapsed"     | "danger"
  firm                  | "Firm"       | "success"
  under_way             | "Under way"  | "success"
  sailed                | "Sailed"     | "neutral"
  declined              | "Declined"   | "neutral"
  called_off            | "Called off" | "neutral"
}

// Whether a broker can still change the pairing, or call it off.
pub fn PairingStatus.can_change(self) -> Bool { self is :proposed | :lapsed | :firm }

// Whether its parties can still change their head counts.
pub fn PairingStatus.allows_new_head_count(self) -> Bool { self is :proposed | :firm }

// Whether its parties can still add start dates, which a broker might offer.
pub fn PairingStatus.allows_new_starts(self) -> Bool { self is not :under_way | :sailed }

pub fn PairingStatus.has_ended(self) -> Bool { self is :declined | :called_off }

pub table Answer | label: Str  | tone: Literal {
  waiting        | "No answer" | "warning"
  accepted       | "Accepted"  | "success"
  declined       | "Declined"  | "danger"
}

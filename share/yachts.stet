// A yacht in the brokers' fleet.
import json { Json }
import ./ports { Port }

// A form shows the message that follows each `where`.
pub type YachtName = Text
  where not it.is_blank() and it.char_count() <= 40, "Enter a name of up to 40 characters."

pub type Model = Text
  where not it.is_blank() and it.char_count() <= 60, "Enter a model of up to 60 characters."

pub type Berths = Int where 1 <= it <= 12, "Enter from 1 to 12 berths."

// A yacht that's laid up can't sail. She keeps her pairings, but can't be offered or accepted.
pub data Yacht {
  name: YachtName,
  model: Model,
  berths: Berths,
  home: Port,
  is_laid_up: Bool = false,
}

// Brokers may see and set all of it.
pub Yacht is Json

pub fn Yacht.summary(self) -> Text { "{@model} · {@berths.with_noun("berth", "berths")}" }

// Whether a party that accepted one would be content to find the other.
pub fn Yacht.is_same_boat(self, other: Yacht) -> Bool {
  claim result
    == (@name == other.name
      and @model == other.model
      and @berths == other.berths
      and @home == other.home)

  Yacht { ..self, is_laid_up: other.is_laid_up } == other
}

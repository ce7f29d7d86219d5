// The stops of an expedition. Each has one cue fewer than the one before it.
import json { Json }

pub table Cue | title: Str   | explanation: Str {
  equipment   | "Equipment"  | "You know that the case is white, so any color on it must be the light's."
  highlights  | "Highlights" | "A glint never enters the stone, so it keeps the sun's own color."
  sky         | "Sky"        | "Looking up shows you the light before it has touched anything."
  ground      | "Ground"     | "When everything around shares one tint, your eyes put it down to the light."
}

pub Cue is Json

// How it's named in a sentence.
pub fn Cue.phrase(self) -> Text { "the {@title.lower_ascii()}" }

// Such as "the sky and the ground".
pub fn cues_in_words(cues: [Cue]) -> Text { cues.map(cue => cue.phrase()).join(" and ") }

pub table Station | title: Str    | story: Str {
  camp            | "Base camp"   | "Your white sample case and your color chart are right beside the heap."
  traverse        | "On foot"     | "You've left your equipment at camp. Nothing out here has a color you know."
  flats           | "Dust flats"  | "Blown grit has scoured these stones dull. There's not a glint on them."
  canyon          | "The canyon"  | "The walls hide the sky, though its light still finds its way down."
  cloth           | "Black cloth" | "The stones lie on black velvet. Now there's nothing to go by but each other."
}

// This and `Cue.station` rely on the order of both tables' rows. Cues are listed in the order that
// they go, so each station is the last to have the cue in the same row. The claim goes by names,
// and fails if a row is moved.
pub fn Station.has(self, cue: Cue) -> Bool {
  claim result == match cue {
    :equipment => self is :camp
    :highlights => self is :camp | :traverse
    :sky => self is :camp | :traverse | :flats
    :ground => self is not :cloth
  }

  Int(cue) >= Int(self)
}

// The last station that has the cue, or the first that lacks it.
pub fn Cue.station(self, has_cue: Bool) -> Station {
  claim result.has(self) == has_cue

  // The two differ in nothing else.
  claim every other: Cue {
    other == self or result.has(other) == (Int(other) > Int(self))
  }

  Station.all[Int(self) + if has_cue { 0 } else { 1 }]
}

// The first station has every cue, and the last has none.
claim every cue: Cue { Station.camp.has(cue) and not Station.cloth.has(cue) }

// Each step takes away exactly one cue and brings none back, so a change in the player's score can
// be put down to that cue.
claim every i in 1..Station.all.size {
  Cue.all.count(cue => Station.all[i - 1].has(cue) and not Station.all[i].has(cue)) == 1
    and Cue.all.all(cue => Station.all[i - 1].has(cue) or not Station.all[i].has(cue))
}

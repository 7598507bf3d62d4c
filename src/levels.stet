// How closely a release has to be read.
import json { Json }

// From the lightest scrutiny to the closest.
pub type Level = light | standard | deep
pub Level is Json

// Whether a review, or a reviewer, at this level is good enough for `required`.
pub fn Level.meets(self, required: Level) -> Bool {
  claim result == (self == required or self is :deep or required is :light)

  Int(self) >= Int(required)
}

pub fn Level.at_least(self, least: Level) -> Level {
  claim Int(result) == max(Int(self), Int(least))

  if @meets(least) { self } else { least }
}

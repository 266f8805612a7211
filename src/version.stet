// A version of a workout: what a service sent under one id, whether or not it can be used.
import json { Json }
import ./workout { Key, Workout }

// `problem` says what couldn't be read.
pub type Version = readable(Workout) | unreadable(key: Key, problem: Text)

pub type Reason = unreadable
pub Reason is Json

// What the log says of a workout that's set aside.
pub data SetAside { key: Key, reason: Reason }

pub fn Version.key(self) -> Key {
  match self {
    :readable(workout) => workout.key
    :unreadable(key, _) => key
  }
}

// It can be read, and lasts no more than 7 days.
pub spec fn Version.is_usable(self) -> Bool {
  self is :readable(workout) and workout.end - workout.start <= 7 * 24 * 60 * 60
}

pub fn SetAside.of(version: Version) -> SetAside {
  SetAside { key: version.key(), reason: :unreadable }
}

// Tells the user why it's set aside, if it is.
pub fn Version.complaint(self) -> Text? {
  match self {
    :readable(_) => none
    :unreadable(_, problem) => "unreadable: {problem}"
  }
}

// A version of a workout: what a service sent under one id, whether or not it can be used.
import json { Json }
import ./workout { Key, Workout }

const most_days = 7

// `problem` says what couldn't be read.
pub type Version = readable(Workout) | unreadable(key: Key, problem: Text)

pub type Reason = too_long | unreadable
pub Reason is Json

// What the log says of a workout that's set aside.
pub data SetAside { key: Key, reason: Reason }

pub fn Version.key(self) -> Key {
  match self {
    :readable(workout) => workout.key
    :unreadable(key, _) => key
  }
}

// It can be read, and lasts no more than 7 days.
pub spec fn Version.is_usable(self) -> Bool {
  self is :readable(workout) and workout.end - workout.start <= 7 * 24 * 60 * 60
}

// A workout that's too long is saved like any other, and each run judges it afresh.
pub fn is_too_long(workout: Workout) -> Bool { workout.end - workout.start > most_days * 86_400 }

// `version` is one that isn't usable.
pub fn SetAside.of(version: Version) -> SetAside {
  reason: Reason = if version is :readable(_) { :too_long } else { :unreadable }
  SetAside { key: version.key(), reason }
}

// Tells the user why it's set aside, if it is.
pub fn Version.complaint(self) -> Text? {
  claim (result is none) == @is_usable()

  match self {
    :readable(workout) if is_too_long(workout) => "too_long: it lasts more than {most_days} days"
    :readable(_) => none
    :unreadable(_, problem) => "unreadable: {problem}"
  }
}

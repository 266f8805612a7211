// What's kept from one run to the next. The stores that keep it are in disk/.
import ./allowance { Ledger }
import ./logbook { Log }
import ./version { Version }
import ./workout { Tracker }

pub type Item =
  | workout(Version)
  | log(Log)
  | position(tracker: Tracker, from: Text?, to: Text)
  | ledger(Tracker, Ledger)

pub port Store {
  // Replaces the item whole. Once it's `saved`, it survives a power cut, unless a dry run drops it.
  save(item: Item) keeps within forever -> saved | failed(Text)

  // Whether the service's workouts can still be kept with those that the run began with.
  can_keep(tracker: Tracker) readonly within forever -> yes | no(Text)
}

pub data NotSaved { reason: Text }

NotSaved is Shown {
  fn text(self) -> Text { "can't save: {@reason}" }
}

// There's nowhere left to keep a service's workouts, so there's no use in pulling them.
pub data CannotKeep { reason: Text }

CannotKeep is Shown {
  fn text(self) -> Text { "can't save: {@reason}" }
}

pub fn save(item: Item) {
  claim succeeds == (Store.save(item) returned :saved)

  match Store.save(item) {
    :saved => {}
    :failed(reason) => fail NotSaved { reason }
    :timed_out | :canceled | :malformed => fail NotSaved { reason: "a save was interrupted" }
  }
}

pub fn fail_unless_can_keep(tracker: Tracker) {
  match Store.can_keep(tracker) {
    :yes => {}
    :no(reason) => fail CannotKeep { reason }
    :timed_out | :canceled | :malformed => fail CannotKeep { reason: "a check was interrupted" }
  }
}

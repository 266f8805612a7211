// The store of a dry run.
import /src/store { Item, Store }
import /src/workout { Tracker }
import ./folder { Folder }

// It drops workouts, logs and positions. It does save the ledgers, since a dry run's requests and
// waits are as real to a service as a sync's.
pub data DryFolder { folder: read Folder }

pub DryFolder is Store {
  fn save(self, item: Item) -> Store.save {
    claim if item is :ledger(_, _) and result is :saved { Folder.write(@folder, item) returned _ }

    match item {
      :ledger(_, _) => @folder.write(item) catch e { return :failed("{e}") }
      :workout(_) | :log(_) | :position(_, _, _) => {
        @folder.fail_if_deleted() catch e { return :failed("{e}") }
      }
    }

    :saved
  }

  // A dry run goes by the workouts that it read at the start, and keeps none, so it has no more
  // need of a service's folder. If the whole folder is deleted, its next save notices.
  fn can_keep(self, _tracker: Tracker) -> Store.can_keep { :yes }
}

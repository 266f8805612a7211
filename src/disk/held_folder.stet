// A folder that's kept open, so that it can't be taken for a new one of the same name.
import io

// Saves go through `handle`, and reads by `path`, since only a path follows a link that the user
// has made. A read that reaches a new folder does no harm, since nothing is then saved in it.
internal data HeldFolder { path: Path, handle: io.Folder }

data Deleted { path: Path }

Deleted is Shown {
  fn text(self) -> Text { "{@path} was deleted or moved during the run" }
}

internal fn HeldFolder.fail_if_deleted(self) {
  if @handle.stat() is some(own) and io.stat(@path) is some(named) and named.is_same_file(own) {
    return
  }

  fail Deleted { path: @path }
}

// Through the handle, a save can't reach a new folder, however long the run is suspended.
internal fn HeldFolder.save(self, name: Str, contents: [u8]) {
  @handle.save(name, contents) catch e {
    @fail_if_deleted()  // A deletion is the better reason to give.
    fail e
  }

  @fail_if_deleted()
}

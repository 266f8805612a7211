// These tests delete a folder while the real main is using it.
import io
import server/scenarios { CommandResult, HostProcess, Peers, run_command, start_command, wait }
import ./feeds { Feeds, sessions, steady, with_feeds, wrong_account }

with scenarios, Peers = Feeds {}

const sync = "data --watch-allowance 1000/1s --strap-allowance 1000/1s --max-heart-rate 200"
const refused = "workout-sync: another run is using the folder\n"

fn logged_names() -> List<Text> { sessions().map(session => copy session.cut(':').0) }

// ## While a run waits

fn five_pages(letter: Str) -> List<List<Text>> {
  List.filled_by(5, i => {
    day = "2027-01-0{5 + i}"
    [steady("{letter}{i + 1}", "{day}T07:00:00", "{day}T08:00:00", "150")]
  })
}

// Starts a run for the wrong account, and returns while that waits after two pages.
fn start_waiting(options: Str = "") -> HostProcess {
  (Peers.watch.pages, Peers.wrong_watch.pages) = (five_pages("w"), five_pages("x"))
  process = start_command("{wrong_account} {sync.replace("1000/1s", "2/4s")} {options}")
  wait(1s)
  expect Peers.wrong_watch.cursors == ["0", "1"]
  process
}

fn sync_right_account() {
  expect run_command(sync)
    == CommandResult { stdout: "watch: 5 workouts pulled\nstrap: 0 workouts pulled\n" }
  expect logged_names() == ["watch w1", "watch w2", "watch w3", "watch w4", "watch w5"]
}

test "a run that's refused doesn't bring back a service's folder for the one that's waiting" {
  options = each("", "--dry-run")
  with_feeds(() => {
    first = start_waiting()
    io.remove_tree("data/watch")
    expect run_command("{sync} {options}") == CommandResult { exit_code: 3, stderr: refused }
    expect not io.exists("data/watch")
    expect first.wait_for_exit(1m) == 3
    sync_right_account()
  })
}

test "a waiting sync saves nothing in a service's folder that's made again by hand" {
  with_feeds(() => {
    first = start_waiting()
    io.remove_tree("data/watch")
    io.make_folders("data/watch")
    expect first.wait_for_exit(1m) == 3
    sync_right_account()
  })
}

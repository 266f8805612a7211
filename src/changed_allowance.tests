// These tests run the real main several times on one folder, with different allowances.
import server/scenarios { Peers, run_command }
import ./feeds { Feeds, with_feeds }

with scenarios, Peers = Feeds {}

fn sync_at(allowance: Str) {
  expect run_command("data --watch-allowance {allowance} --strap-allowance 100/1s").exit_code == 0
}

test "a run with a longer window counts the requests that were sent under a shorter one" {
  with_feeds(() => {
    Peers.watch.pages = [[], [], []]
    sync_at("1/1s")
    sync_at("3/8s")
    heard = Peers.watch.heard
    expect heard.size == 4 and 8s <= heard[3] - heard[0] < 9s
  })
}

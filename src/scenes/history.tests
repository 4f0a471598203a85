// The last ten saves, and HISTORY's list of them.
import server/scenarios { power_loss, start, wait }
import ../main { with_server }
import ../samples { sample }
import ./client {
  as_downloaded, download, download_kept, save_by_name, save_by_revision, saves_listed, send,
  sign_in, upload,
}
import ./moments { holding, moment }
import ./setups { expect_full_history, with_full_history, with_saves }

with scenarios

test "an earlier save is downloaded as it was, even after a DISCARD and a power failure" {
  with_saves(["a", "b", "c"], () => {
    if each(false, true) {
      expect send("ann", "DISCARD quest\n") == "OK\n"
      power_loss()
      start([])
    }

    sign_in("after")
    for i, text in ["a", "b", "c"] {
      expect download_kept("after", i + 1) == as_downloaded(i + 1, holding(i + 1, text))
    }

    for generation in [0, 4] {
      expect download_kept("after", generation) == "ERR not_kept\n"
    }

    expect send("after", holding(1, "a")[0].announcement()) == "ERR old\n"
    sign_in("bob", "bob")
    expect download_kept("bob", 1) == "ERR no_save\n"
    expect send("bob", "RESTORE quest @0 1\nRESTORE quest @3 1\n") == "ERR no_save\nERR moved\n"
  })
}

test "HISTORY gives each save's time, which stays the same after a DISCARD and a power failure" {
  with_server(() => {
    var expected = ""
    for at in 1..=3 {
      sign_in("ann-{at}")
      upload("ann-{at}", moment(at))

      // The request arrives early in a second, some time after its files.
      wait(3s - 1ms * (Clock.now().ms() % 1000))
      expected = "{at} {Clock.now().seconds()} bag={at} party={at}\n{expected}"
      expect send("ann-{at}", "PUBLISH quest party bag\n") == "PUBLISHED {at}\n"
      expect send("ann-{at}", "HISTORY quest\n") == "HISTORY {at}\n{expected}"
    }

    expect send("ann-3", "DISCARD quest\n") == "OK\n"
    power_loss()
    start([])
    for player in ["ann", "bob"] { sign_in(player, player) }
    expect send("ann", "HISTORY quest\n") == "HISTORY 3\n{expected}"
    expect send("bob", "HISTORY quest\n") == "HISTORY 0\n"
  })
}

test "HISTORY has a save's names in DOWNLOAD's order, which isn't always the alphabet's" {
  with_server(() => {
    sign_in("ann")
    files = [sample("party", 1), sample("bag", 1)]
    expect save_by_revision("ann", files[..1]) == "PUBLISHED 1\n"
    expect save_by_revision("ann", files) == "PUBLISHED 2\n"
    expect download("ann") == as_downloaded(2, files)
    expect saves_listed("ann") == ["2 party=1 bag=1", "1 party=1"]
  })
}

test "a file that was dropped has to be sent again, and may come back with other contents" {
  with_server(() => {
    sign_in("ann")
    first = [sample("bag", 1), sample("town", 1).with_text("old")]
    third = [sample("bag", 2), sample("town", 1).with_text("new")]
    expect save_by_name("ann", first) == "PUBLISHED 1\n"
    expect save_by_name("ann", third[..1]) == "PUBLISHED 2\n"
    expect send("ann", "PUBLISH quest bag town\n") == "REREAD 1\ntown missing\n"

    expect save_by_name("ann", third) == "PUBLISHED 3\n"
    expect download_kept("ann", 1) == as_downloaded(1, first)
    expect download_kept("ann", 3) == as_downloaded(3, third)
  })
}

test "whatever fails in a PUBLISH that pushes out a save, ten saves are kept" {
  set_time_limit(120s)
  with_full_history(() => {
    reply = simulate(() => send("ann", "PUBLISH quest @10 bag party\n"))

    sign_in("after")
    is_published = download("after").starts_with("SAVE 11")
    expect is_published or reply != "PUBLISHED 11\n"
    expect_full_history("after", if is_published { 11 } else { none })
  })
}

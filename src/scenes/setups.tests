// The slots that scenes begin with. Each `with_` function starts a new server.
import tasks
import server/scenarios { set_disk_fault, wait }
import ../main { stored_pieces, with_counting_server, with_server }
import ./client {
  as_downloaded, download, download_kept, is_forgotten, large_announcement, save_by_name,
  save_by_revision, saves_listed, send, sign_in, upload,
}
import ./moments { holding, moment, one_way_moment }

// Ann has signed in, and published `one_way_moment(1)`.
pub fn with_first_save(scenario: fn()) {
  with_server(() => {
    sign_in("ann")
    expect save_by_name("ann", one_way_moment(1)) == "PUBLISHED 1\n"
    scenario()
  })
}

// Ann has signed in, and published moments 1, 2 and so on, which hold these texts.
pub fn with_saves(texts: [Str], scenario: fn()) {
  with_server(() => {
    publish_saves(texts)
    scenario()
  })
}

fn publish_saves(texts: [Str]) {
  sign_in("ann")
  for i, text in texts {
    expect save_by_revision("ann", holding(i + 1, text)) == "PUBLISHED {i + 1}\n"
  }
}

// Ann has ten saves, so the next pushes one out, and has uploaded an eleventh moment.
pub fn with_full_history(scenario: fn()) {
  with_server(() => {
    fill_history()
    scenario()
  })
}

// The same, on the server that has `stored_pieces`.
pub fn with_full_history_counted(scenario: fn()) {
  with_counting_server(() => {
    fill_history()
    expect stored_pieces() == "22"
    scenario()
  })
}

fn fill_history() {
  publish_saves(["1", "2", "3", "4", "5", "6", "7", "8", "9", "10"])
  upload("ann", holding(11, "11"))
}

// Checks every save of `with_full_history`, which may be followed by one that holds moment `next`.
pub fn expect_full_history(connection: Str, next: Int?) {
  last = if next is none { 10 } else { 11 }
  expect saves_listed(connection).size == 10
  expect download_kept(connection, last - 10) == "ERR not_kept\n"
  for generation in last - 9..=last {
    at = if generation == 11 and next is some(held) { held } else { generation }
    expect download_kept(connection, generation) == as_downloaded(generation, holding(at, "{at}"))
  }
}

// Ann has published moment 1 and uploaded moment 2, and has connections called "cleaner" and
// "uploader". Any request that drops the unpublished files then takes three batches to remove them.
// Cleanup goes by name, and each large file here ends a batch, so the bag is in the second batch
// and the party in the third.
pub fn with_long_cleanup(scenario: fn()) {
  with_server(() => {
    for connection in ["cleaner", "uploader"] { sign_in(connection) }
    expect save_by_name("uploader", moment(1)) == "PUBLISHED 1\n"
    upload("uploader", moment(2))
    for name in ["abbey", "mill"] {
      expect send("uploader", large_announcement(name)).starts_with("SEND")
    }

    scenario()
  })
}

// Has the cleaner send `first`, and while that's running on a slow disk, has the uploader send
// `second`. Returns both replies.
pub fn during_cleanup(first: Str, delay: Duration, second: [u8]) -> List<Text> {
  set_disk_fault(:slow(200ms))
  replies = tasks.map_index(2, i => {
    if i == 0 { return send("cleaner", first) }
    wait(delay)
    send("uploader", second)
  })

  set_disk_fault(:ok)
  replies
}

// Checks the slot of `with_long_cleanup` after a request that drops moment 2, and may have been cut
// short. Returns which of that moment's files were gone.
pub fn recover_from_cleanup() -> List<Bool> {
  sign_in("after")
  expect download("after") == as_downloaded(1, moment(1))
  forgotten = moment(2).map(each => is_forgotten("after", each))
  expect save_by_name("after", moment(2)) == "PUBLISHED 2\n"
  expect download("after") == as_downloaded(2, moment(2))
  forgotten
}

// Two devices share a slot, and are kept apart by `@current` and by hashes.
import tasks
import server/scenarios
import ../main { with_server }
import ../samples { Sample, sample }
import ./client {
  as_downloaded, download, download_kept, publish_by_hash, save_by_name, save_by_revision,
  saves_listed, send, sign_in, upload,
}
import ./moments { holding, moment, one_way_moment }
import ./setups { with_first_save, with_saves }

with scenarios

// A device's own copies of a bag, which expects nothing, and of a party that expects bag 2.
fn own_files(device: Str, bag: Int, party: Int) -> List<Sample> {
  [sample("bag", bag), sample("party", party, "bag=2")].map(
    each => each.with_text("{device} {each.name} {each.header.revision}")
  )
}

test "a PUBLISH that gives the wrong current generation is refused, ahead of any other reply" {
  with_server(() => {
    sign_in("desk")
    sign_in("laptop")
    upload("desk", holding(1, "a"))
    expect send("desk", "PUBLISH quest @1 bag=1 party=1\n") == "ERR moved\n"
    expect send("desk", "PUBLISH quest @0 bag=1 party=1\n") == "PUBLISHED 1\n"
    upload("desk", holding(5, "desk"))
    expect send("desk", "PUBLISH quest @1 bag=5 party=5\n") == "PUBLISHED 2\n"

    upload("laptop", holding(6, "laptop"))
    for files in ["bag=6 party=6", "bag=5 party=5", "bag=1 party=1", "bag party town"] {
      for current in [0, 1, 3] {
        expect send("laptop", "PUBLISH quest @{current} {files}\n") == "ERR moved\n"
      }
    }

    expect download("laptop") == as_downloaded(2, holding(5, "desk"))
    expect send("laptop", "PUBLISH quest @2 bag=6 party=6\n") == "PUBLISHED 3\n"
    expect download_kept("laptop", 2) == as_downloaded(2, holding(5, "desk"))
  })
}

test "when two devices publish from the same generation at once, only one replaces it" {
  with_first_save(() => {
    for i in 0..2 { sign_in("device-{i}") }
    upload("ann", one_way_moment(2) + one_way_moment(3))
    replies = simulate(only: [], () => tasks.map_index(2, i => {
      send("device-{i}", "PUBLISH quest @1 bag={2 + i} party={2 + i}\n")
    }))

    expect replies.sorted() == ["ERR moved\n", "PUBLISHED 2\n"]
    winner = if replies[0] == "PUBLISHED 2\n" { 2 } else { 3 }
    expect download("ann") == as_downloaded(2, one_way_moment(winner))
  })
}

test "a PUBLISH with hashes is refused if the published copy of a given revision is another's" {
  (desk, laptop) = (own_files("desk", 2, 2), own_files("laptop", 2, 3))
  with_first_save(() => {
    expect save_by_revision("ann", desk) == "PUBLISHED 2\n"
    sign_in("laptop")
    expect send("laptop", laptop[0].announcement()) == "ERR conflict\n"
    upload("laptop", laptop[1..])
    expect publish_by_hash("laptop", 2, laptop) == "ERR conflict\n"
    expect publish_by_hash("laptop", 1, laptop) == "ERR moved\n"
    expect publish_by_hash("laptop", 2, [laptop[0], sample("party", 1)]) == "ERR old\n"
    expect download("laptop") == as_downloaded(2, desk)

    expect send("laptop", "RESTORE quest @2 1\n") == "PUBLISHED 3\n"
    upload("laptop", laptop)
    expect publish_by_hash("laptop", 3, laptop) == "PUBLISHED 4\n"
    expect download("laptop") == as_downloaded(4, laptop)
    expect publish_by_hash("laptop", 4, laptop) == "CURRENT 4\n"
    expect send("ann", "PUBLISH quest @4 bag=2:{desk[0].hash()} party\n") == "ERR conflict\n"
  })
}

test "hashes pass over the published copy of an earlier revision, and revisions alone don't" {
  (desk, laptop) = (own_files("desk", 2, 2), own_files("laptop", 3, 3))
  with_first_save(() => {
    expect save_by_revision("ann", desk) == "PUBLISHED 2\n"
    sign_in("laptop")
    upload("laptop", laptop)
    expect publish_by_hash("laptop", 2, laptop) == "REREAD 1\nparty behind bag\n"
    expect download("laptop") == as_downloaded(2, desk)

    expect send("laptop", "PUBLISH quest @2 bag=3 party=3\n") == "PUBLISHED 3\n"
  })
}

test "a file that another device has swapped is missing, and no other is behind it" {
  (desk, laptop) = (own_files("desk", 2, 2), own_files("laptop", 2, 3))
  with_first_save(() => {
    upload("ann", desk)
    sign_in("laptop")
    match each(0..3) {
      0 => upload("laptop", laptop[..1])
      1 => upload("laptop", [sample("bag", 2, "party=3")])
      else => expect send("laptop", laptop[0].announcement()) == "SEND 0\n"
    }

    expect publish_by_hash("ann", 1, desk) == "REREAD 1\nbag missing\n"

    upload("ann", desk[..1])
    expect publish_by_hash("ann", 1, desk) == "PUBLISHED 2\n"
    expect download("ann") == as_downloaded(2, desk)
  })
}

test "an earlier set is only published if its hashes are given, and what's passed over stays" {
  with_saves(["a"], () => {
    [bag, party] = moment(2) else panic("a moment has two files")
    later_bag = moment(3)[0]
    upload("ann", [bag, party, later_bag])
    expect publish_by_hash("ann", 1, [later_bag, party]) == "REREAD 1\nparty behind bag\n"

    listed = "bag=3:{later_bag.hash()}:{bag.hash()} party=2:{party.hash()}"
    expect send("ann", "PUBLISH quest @1 {listed}\n") == "PUBLISHED 2\n"
    expect download("ann") == as_downloaded(2, moment(2))
    expect send("ann", later_bag.announcement()) == "WHOLE\n"
  })
}

test "a hash covers only the bytes, so it allows an earlier revision that has the same ones" {
  bags = [1, 2, 3].map(revision => sample("bag", revision).with_text("rope"))
  with_server(() => {
    sign_in("ann")
    expect save_by_name("ann", bags[..1]) == "PUBLISHED 1\n"
    expect send("ann", bags[1].requests()) == "SEND 0\nWHOLE\n"

    expect publish_by_hash("ann", 1, bags[2..]) == "PUBLISHED 2\n"
    expect saves_listed("ann") == ["2 bag=2", "1 bag=1"]
    expect publish_by_hash("ann", 2, bags[2..]) == "REREAD 1\nbag missing\n"
  })
}

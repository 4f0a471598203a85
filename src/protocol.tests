import ./samples { sample }

const digest = "ab".repeat(32)

test "a header is read with its expectations" {
  party = sample("party", 7, "inventory=4 town-1.dat=0")
  expect parse_request(party.announcement().trim_end())
    == Request { slot: "quest", command: :announce("party", party.header) }
}

test "a malformed header is refused" {
  expect parse_request("FILE quest party 1 16777216 {digest} bag=1") is not none

  line = each(
    "",
    "FILE quest party 1 5",
    "FILE quest party -1 5 {digest}",
    "FILE quest party 9223372036854775808 5 {digest}",
    "FILE quest party 1 16777217 {digest}",
    "FILE quest party 1 5 {digest}ab",
    "FILE quest .. 1 5 {digest}",
    "FILE quest a/b 1 5 {digest}",
    "FILE {"q".repeat(65)} party 1 5 {digest}",
    "FILE quest party 1 5 {digest} bag",
    "FILE quest party 1 5 {digest} party=1",
    "FILE quest party 1 5 {digest} bag=1 bag=2",
  )
  expect parse_request(line) is none
}

test "a file can expect only as many others as fit in a save with it" {
  count = each(255, 256)
  expects = List.filled_by(count, i => "town-{i}=1").join(" ")
  expect (parse_request("FILE quest party 1 5 {digest} {expects}") is none) == (count == 256)
}

test "a save lists from 1 to 256 different files" {
  count = each(0, 1, 256, 257)
  names = List.filled_by(count, i => "town-{i}").join(" ")
  expect (parse_request("PUBLISH quest {names}") is not none) == (count is 1 | 256)
  expect parse_request("PUBLISH quest party bag party") is none
}

test "any file of a save may be given a revision" {
  manifest: Manifest = Map.of_pairs([
    ("bag", some(Given { revision: 0 })),
    ("inn", none),
    ("party", some(Given { revision: 92 })),
  ])
  expect parse_request("PUBLISH quest bag=0 inn party=92")
    == Request { slot: "quest", command: :publish(none, manifest) }
}

test "a given revision may have up to four hashes, which are written as in FILE" {
  count = each(0..=5)
  given = Given { revision: 3, digests: List.filled(count, List.filled(32, u8(0xab))) }
  hashes = ":{each(digest, digest.upper_ascii())}".repeat(count)
  expect parse_manifest(["bag=3{hashes}"])?.get("bag")
    == if count <= 4 { some(some(given)) } else { none }
}

test "the current generation may come before a save's files, and isn't one of them" {
  count = each(0, 1, 256, 257)
  names = List.filled_by(count, i => "town-{i}").join(" ")
  expect (parse_request("PUBLISH quest @7 {names}")?.command is some(:publish(some(7), _)))
    == (count is 1 | 256)
}

test "no line makes the parser panic" (line: List<u8>) {
  _ = parse_token(line)
  _ = parse_request(line)
  _ = parse_request(concat(["FILE quest party 1 5 {digest} ", line]))
  _ = parse_request(concat(["PUBLISH quest bag=", line]))
  _ = parse_request(concat(["PUBLISH quest bag=1:", line]))
}

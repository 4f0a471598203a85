// A game rewrites its files in place, a piece at a time, while an uploader reads them. Their steps
// are shuffled at random, and what the server publishes is compared with what the game really
// saved.
import random
import ./file { Name }
import ./pruning
import ./publish { Outcome }
import ./samples { bare, files_of, Sample, sample, slot }
import ./state { State }
import ./steps { change, published_files, remove_all, try_publish }
import ./upload { Piece }

const size = file.piece_size + 30  // two pieces

// While a file is being rewritten, its bytes aren't those of the revision that it's labeled with.
type OnDisk { label: Sample, pieces: List<List<u8>> }
type Write = label(Sample) | piece(Piece)

type Game {
  disk: Map<Name, OnDisk> = Map(),
  pending: Deque<Write> = Deque(),
  towns: Map<Name, Int> = Map(),
  moments: List<List<Sample>> = [],  // every complete save that the game has made or begun
}

// The party and the bag expect each other, and the party expects the towns. One town is founded or
// changed each time, and sometimes another is razed.
fn Game.begin_save(edit self, edit rng: random.Rng) {
  revision = @moments.size + 1
  razed = "town-{rng.below(12)}"
  _ = @towns.swap_remove(razed)
  _ = @disk.swap_remove(razed)
  @towns["town-{rng.below(3)}"] = revision

  towns = @towns.map((name, at) => "{name}={at}").join(" ")
  var files = @towns.map((name, at) => sample(name, at, "", size))
  files.push(sample("party", revision, "bag={revision} {towns}", size))
  files.push(sample("bag", revision, "party={revision}", size))
  @moments.push(files)

  for each in files.filter(each => each.header.revision == revision) {
    var writes: List<Write> = [:piece(each.piece(0)), :piece(each.piece(1))]
    writes.insert(if @disk.has(each.name) { rng.below(3) } else { 0 }, :label(each))
    for write in writes { @pending.push_back(write) }
  }
}

fn Game.write(edit self) {
  match @pending.pop_front() else return {
    :label(label) =>
      @disk.get_or_insert(label.name, OnDisk { label, pieces: [[], []] }).label = label
    :piece(piece) => @disk[piece.file].pieces[piece.number] = piece.bytes
  }
}

// Step 0 announces the file, and steps 1 and 2 send its pieces. Returns whether it's now torn.
fn read(edit state: State, game: Game, name: Name, step: Int) -> Bool {
  OnDisk { label, pieces } = game.disk.get(name) else return false
  progress = change(edit state, draft => {
    if step == 0 { return upload.announce(edit draft, slot, name, label.header) }
    number = step - 1
    piece = Piece { file: name, revision: label.header.revision, number, bytes: pieces[number] }
    upload.add_piece(edit draft, slot, piece)
  }) catch _ {
    return false
  }

  progress == :torn
}

fn publish_folder(edit state: State, game: Game) -> Outcome {
  change(edit state, draft => try_publish(edit draft, bare(game.disk.keys())))
}

// Returns which of the game's moments is published, or 0 if none is. Each of that moment's files
// has to be there, down to its bytes. A town that was founded later, and breaks nothing, may be
// there too.
fn published_moment(state: State, game: Game) -> Int {
  published = published_files(state) else return 0
  number = published["party"].revision
  for each in game.moments[number - 1] { expect published.get(each.name) == each.header }

  for name, header in published {
    stored = state.pieces.all().under((slot, name, header.revision)).values().join([])
    expect stored == sample(name, header.revision, "", size).bytes
  }

  number
}

test "whenever the game writes, only its real moments are published, and its last one is in the end" {
  set_time_limit(720s)
  var tears = 0, publications = 0
  for seed in 0..40 {
    var rng = random.new(seed), game = Game {}, state = State {}, moment = 0
    var reading: List<(Name, Int)> = []
    game.begin_save(edit rng)
    while not game.pending.is_empty() { game.write() }

    for _ in 0..300 {
      match rng.below(100) {
        0..=2 => if game.pending.is_empty() { game.begin_save(edit rng) }
        3..=29 => game.write()
        30 => change(
          edit state,
          draft => remove_all(edit draft, pruning.list_unpublished(draft, slot)),
        )
        31 => change(
          edit state,
          draft => remove_all(edit draft, pruning.list_superseded(draft, slot)),
        )
        32..=40 => {
          _ = publish_folder(edit state, game) catch _ {}
          now = published_moment(state, game)
          expect now >= moment
          if now > moment { publications += 1 }
          moment = now
        }
        else => {
          if reading.is_empty() {
            name = game.disk.key_at(rng.below(game.disk.size))
            reading = [(name, 2), (name, 1), (name, 0)]
          }

          if reading.pop() is some((name, step)) and read(edit state, game, name, step) {
            tears += 1
          }
        }
      }
    }

    while not game.pending.is_empty() { game.write() }

    catch_up(edit state, game)
    expect published_moment(state, game) == game.moments.size
    expect published_files(state) == files_of(game.moments[game.moments.size - 1])
  }

  expect tears > 40 and publications > 40
}

// The game has stopped. The uploader reads the party once more, and then just what it's asked for.
fn catch_up(edit state: State, game: Game) {
  var asked: List<Name> = ["party"], was_read = Set<Name>()
  loop {
    for name in asked {
      // A file that has been read since the game stopped is never asked for.
      expect was_read.add(name)
      for step in 0..3 { expect not read(edit state, game, name, step) }
    }

    match publish_folder(edit state, game) {
      :current(_) => return
      :published(_) => asked = []
      :reread(files, _) => asked = files.map(each => each.file)
    }
  }
}

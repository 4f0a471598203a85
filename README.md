# Saves Caught Mid Write

This TCP server keeps copies of a game's saves, which are uploaded while play continues. A save is made of many files, and the game may rewrite them while an uploader is still reading, so what arrives can be a mixture of different moments.

Each file therefore carries a revision, and the revisions of other files that it expects. The server notices files that changed while they were read, and searches the revisions that it has received for a set that fits together. It publishes that save, or names the files to read again. It keeps the last ten saves, and a player can go back to any of them, or delete the whole game.

## Try it
Build the server, and start it with one player, called ann. It keeps its saves in the folder `data`, which this example expects to be new.

```sh
stet build
TOKENS=ann:a-long-random-token tmp/main --listen 127.0.0.1:7400 --data data
```

Once it says that it's listening, paste this into bash in another terminal. It uploads a game called `quest`, which has a bag and a party, and then downloads it. Each file is one line of five bytes, and is announced with its revision, its size, its SHA-256 and what it expects.

```bash
exec 3<>/dev/tcp/127.0.0.1/7400
cat >&3 <<'END'
AUTH a-long-random-token
FILE quest bag 1 5 f49dbd4c4c75a26c4ad156a14b1337780d6c67a8b0a092f163f097978785d4ad party=1
PIECE quest bag 1 0 5
rope
FILE quest party 2 5 c3ecf011969b7487f300a275a0d83426fac38cebd124ddedb6d4f3136c17dd7b bag=2
PIECE quest party 2 0 5
hp 9
PUBLISH quest bag party
FILE quest bag 2 5 23270be54b22b665778aec8bf7d5f473d28d99f3c8154f282d7256d49a7d3074 party=2
PIECE quest bag 2 0 5
lamp
PUBLISH quest bag party
DOWNLOAD quest
END
head -n 15 <&3
```

It prints the server's replies.

```text
OK ann
SEND 0
WHOLE
SEND 0
WHOLE
REREAD 1
bag behind party
SEND 0
WHOLE
PUBLISHED 1
SAVE 1 2
FILE bag 2 5 23270be54b22b665778aec8bf7d5f473d28d99f3c8154f282d7256d49a7d3074 party=2
lamp
FILE party 2 5 c3ecf011969b7487f300a275a0d83426fac38cebd124ddedb6d4f3136c17dd7b bag=2
hp 9
```

The game saved again between the reading of the bag and of the party, so the first `PUBLISH` asks for the bag to be read again. The second publishes save 1, and `DOWNLOAD` sends both of its files. Press Ctrl-C in the first terminal to stop the server.

## Going back
In this example and the next, `>` marks what the client sends, and `<` what the server replies.

Two saves later, the player wants the first one again. They download it into the game's folder, load it and play on. The game then writes revision 3 a second time, with other contents.

    > HISTORY quest
    < HISTORY 3
    < 3 1799413200 bag=4 party=4
    < 2 1799411400 bag=3 party=3
    < 1 1799409600 bag=2 party=2
    > RESTORE quest @3 1
    < PUBLISHED 4
    > DOWNLOAD quest 4
    < SAVE 4 2
    < FILE bag 2 5 23270be54b22b665778aec8bf7d5f473d28d99f3c8154f282d7256d49a7d3074 party=2
    < lamp
    < FILE party 2 5 c3ecf011969b7487f300a275a0d83426fac38cebd124ddedb6d4f3136c17dd7b bag=2
    < hp 9
    > FILE quest bag 3 5 ced2b58878e0c267d7ab11c2a6ef9edae1c8c1d9a8772c1811469648e0ccbf23 party=3
    < SEND 0
    > PIECE quest bag 3 0 5
    > harp
    < WHOLE
    > FILE quest party 3 5 9ba00a6441bae06e1f5993b55cfe161fb71f0e8a7bffd6158e02f012a4315f80 bag=3
    < SEND 0
    > PIECE quest party 3 0 5
    > hp 7
    < WHOLE
    > PUBLISH quest @4 bag=3 party=3
    < PUBLISHED 5

Stop the game and its uploader before the `RESTORE`, and start them again once the folder has just the downloaded files. Otherwise the uploader sends the abandoned ones again. Generation 3 is still kept, so `RESTORE quest @5 3` would undo all of this. To abandon only what was sent after the latest save, restore that one.

## Deleting a game
`DELETE` removes a slot with all of its saves and unpublished revisions, and can't be undone. The slot no longer counts among the player's 32, and its name is free for a new game.

    > DELETE quest @5
    < OK
    > HISTORY quest
    < HISTORY 0

Stop the game's uploaders first, on every device. Otherwise they send the old files again, which takes up a slot and offers those files to the next game.

A new game's files may begin at any revision, and its uploader begins with `@0`. Its saves are numbered on from the deleted ones, so here the first gets `PUBLISHED 6`. That way, a device that still says `@5` can never replace or delete one of them.

**If the reply is lost,** or is `ERR down`, send the very same request again, before beginning a new game there.
- `OK`: the slot is deleted.
- `ERR moved`: send `HISTORY`. If that gives `HISTORY 0`, the saves have been deleted. If it lists any, another device has published or restored since, in the same game or a new one. Show them to the player, and never just retry with the new generation.

## The protocol
A request is one line of words, and requests may be pipelined. A *slot* holds the last ten saves of one game, the published one included. They're numbered from 1 by their *generation*, and no number is used twice under one name, even after a `DELETE`. A reply to a write comes once it's on disk.

| Request | Replies |
|-|-|
| `AUTH token`, first and once | `OK player` |
| `FILE slot name revision size sha256 other=revision…` announces a file, or resumes it | `SEND` and the numbers of the missing pieces, `WHOLE` or `TORN` |
| `PIECE slot name revision number length`, and then that many bytes | `MORE` and how many are missing, `WHOLE` or `TORN` |
| `PUBLISH slot @current name=revision:sha256…` lists all the files of the save. `@current` may be left out, and so may a file's hashes, or those and its revision | `PUBLISHED generation`, `CURRENT generation` if there's nothing later, or `REREAD n` and n lines |
| `DOWNLOAD slot generation` sends a kept save, or without `generation` the published one | `SAVE generation n`, and then n times a `FILE` line and that file's bytes |
| `HISTORY slot` lists the kept saves | `HISTORY n`, and n lines of `generation time name=revision…`, latest first. The time is in Unix seconds |
| `RESTORE slot @current generation` publishes a kept save's files again, and drops every unpublished revision | `PUBLISHED` and the next generation, or `CURRENT generation` if it's the published one, which adds no save |
| `DISCARD slot` drops every unpublished revision | `OK` |
| `DELETE slot @current` removes the slot, with its kept saves and unpublished revisions | `OK`, even for a name that isn't in use if it gives `@0` |

Pieces are numbered from 0, may come in any order and on any connection, and are 65,536 bytes apart from the last. A file is `TORN` if a piece has a later revision that wasn't announced, if a piece has the wrong length, or if the pieces together don't have the announced SHA-256. Its pieces are then dropped, and it has to be announced again.

In `PUBLISH`, a name may carry the revision that the uploader last read, as in `PUBLISH quest bag party=2`.
- That request passes over every higher revision of the file, both in what it publishes and in its reply. It may still publish an earlier set that fits. What's passed over stays stored, and nothing is remembered for the next request.
- If nothing is published, the reply takes the given revision as the file's latest. If the server doesn't hold it, the file is `missing`, and no other is `behind` it. A bare name's latest is the highest revision that the server holds, even an unfinished or a torn one.
- A given revision that's lower than the published save's gets `ERR old`. One that `FILE` wouldn't take, or a name that's listed twice, gets `ERR bad`.

Two devices can write the same revision with other contents, so a given revision may be followed by one to four SHA-256s, each after a colon, as in `bag=3:HASH:HASH`. They're written as in `FILE`, and say which copies are the uploader's own. Any other use of a colon gets `ERR bad`.
- That request also passes over every copy of the file that has none of those hashes, even the published one. So an earlier set is only published if its hashes were given too. What's passed over stays stored, until a later revision is published.
- If the given revision is the published one, and that copy has none of the hashes, the reply is `ERR conflict`, and nothing changes. Only `ERR bad`, `ERR moved` and `ERR old` come ahead of that.
- If nothing is published, and an unpublished copy of the given revision has none of the hashes, the file is `missing`, and no other is `behind` it.

`@current` is the generation that the client believes is published, or `@0` for none. If it's wrong, the reply is `ERR moved`, ahead of any other but `ERR bad`. In `DOWNLOAD` and `RESTORE`, a generation that isn't kept gets `ERR not_kept`, or `ERR no_save` if the slot has no save.

Earlier saves change no reply to `FILE`, `PIECE`, `PUBLISH` or `DISCARD`. After a `RESTORE`, `ERR old`, `ERR conflict` and what's newer go by the restored save.

A line of `REREAD` is a file's name, and then `missing`, `unfinished`, `torn`, `behind OTHER` or `expects-unlisted OTHER`. The first line ends with `search-gave-up` if the expectations were too tangled to rule out every earlier set. The latest revisions are always found if they agree.

Any request may get `ERR word`, which src/rejection.stet explains, or `ERR down` if the disk fails or is full. After `ERR down` a write may or may not have happened, and it's safe to send it again. The server closes the connection after `bad`, `denied`, `busy` and `down`.

## Writing an uploader
An uploader remembers, on its own disk, the generation that the game's folder follows from. That's the last one that it published or downloaded, or 0 in a new slot. For each file, it also keeps the last four different hashes that it has read itself since it last started, or last got `PUBLISHED` or `CURRENT`. Any from before that may be of a game that the player has since left. It goes in rounds:
1. List the game's folder. For each file, read its revision and expectations, and hash it. Before sending any of it, check what was read against the limits below: each name, including those that a file expects, each file's size, their total, and the number of files. If the save breaks one, tell the player which, and stop until the game saves again. The published one stays.
2. Send `FILE` for each. One that the server already has costs just that line. Read each piece that's asked for afresh, and label it with the revision that the file has just *after* that read. After `TORN` or `ERR unannounced`, leave the file for the next round.
3. Send `PUBLISH` with that generation as `@current`, and always give each file the revision that was last read for it, and the hashes that are kept for it. Then go by the reply:
   - `CURRENT`: stop until the game saves again.
   - `REREAD` or `PUBLISHED`: go round again, since even what's published may be an earlier moment. After `PUBLISHED`, first remember its generation. Step 1 corrects a misread revision, so that needs no `DISCARD`.
   - `ERR moved`: stop, and find out who replaced the save, as below.
   - `ERR not_newer`: the files drop one of the published save's, and advance none. List the folder again in case one was missed. If that doesn't help, tell the player that this save wasn't published, and that a game whose files were all renamed needs a new slot. Then stop until the game saves again.
4. After `ERR old` or `ERR conflict`, to `FILE` or to `PUBLISH`, go round again, and if that doesn't help, stop and tell the player. The server has published a later or a different copy of a file, and the reply to `FILE` shows which. After `ERR conflict`, that's so even if `PUBLISH` says `CURRENT`.
5. After `ERR full`, send `DISCARD` and go round again. That also drops what other connections are sending to the slot.
6. After `ERR down` or `ERR busy`, connect again later. After any other error, such as `ERR too_many_slots` or `ERR too_large`, tell the player that this save wasn't published, and why, and stop until the game saves again.

**After `ERR moved`,** never just retry with the new generation, which would undo another device's progress or a restore.
- If the reply to your own last `PUBLISH` was lost, or was `ERR down`, that request may have published. Send `DOWNLOAD slot`. If the save is generation `@current` + 1, or after `@0` the only one in `HISTORY`, and its `FILE` lines are just those that you sent in that round, go on as after `PUBLISHED` with its generation. Compare the whole lines, since two devices can write the same revisions with other contents.
- For a lost reply to `RESTORE`, do the same, and compare with the `FILE` lines of the save that was chosen.
- If `HISTORY` gives `HISTORY 0`, the slot has been deleted, so ask the player. To put this device's game back, remember 0 and go round again. To let it go, send `DELETE slot @0`, which drops what was just sent.
- Otherwise show the player `HISTORY`, and let them choose. To take the server's save, send `DISCARD`, download it into the game's folder, remember its generation and forget the hashes. To keep this device's, remember the published generation and go round again. The save that it replaces is kept. If this device's isn't newer, or has another copy of a published revision, that gets `ERR old` or `ERR conflict`, and the player first has to restore a save that it follows from.

**What can still be mixed.** `@current` guards the save that's replaced, and hashes guard whose files replace it. But:
- A name without hashes takes any device's copy that fits and isn't passed over, whether it's the published one, or was sent by a device that then got `ERR moved`.
- All the hashes that an uploader gives count as one game's. If the player loads another save, or begins a new game, while it still keeps some or is partway through a round, a file from before can be published with one from after. Stopping the uploader first prevents that.
- If the folder itself has files of two games, and their revisions agree, they're published together.
- Files that expect nothing of each other may be from different moments.
- A hash covers a file's bytes alone. A copy with the same bytes counts as the uploader's own, whatever revision and expectations it was announced with.

**Devices still share a slot's unpublished revisions.** One device's copy of a revision replaces another's, which then has to be sent again. A `DISCARD`, a `RESTORE` or a `DELETE` drops every device's.

**A misreading that a request doesn't pass over is taken at its word until it's replaced.** That's one at or under the true revision, one whose revision the request itself gives, or any of a bare name. If the file is given hashes, it also has to have one of them. It can be published if it arrived whole and fits, and then only a newer save or a `RESTORE` replaces it.

## Limits
A name has up to 64 ASCII letters, digits, dots, dashes and underscores, and doesn't begin with a dot. A file may take 16 MiB, and a save 64 MiB in 1 to 256 files. A player has 32 slots, and each holds 576 MiB in 2,304 revisions, counting any that were passed over. Misreadings don't give way when it's full. Earlier saves take none of that room, so they may take another 576 MiB of the disk. A file that's unchanged from one save to the next is stored once.

## Running a server
`TOKENS` lists `player:token` pairs, separated by commas. A token that has a space in it, or is over 1,019 bytes, is accepted at the start but can never sign in. The protocol isn't encrypted, so put the server behind a TLS tunnel on any network that you don't trust.

Within a minute of starting, the server frees the disk space of any files that a crash left out of reach, such as those of a slot that was being deleted. More than about 4 GB of them may take longer. It answers requests meanwhile.

Data from before there was history still opens, with each slot's published save as its only kept one, at time 0. That first start rewrites every piece, which takes about 7 s a gigabyte and may double the folder's size for a while. An older build can't open the folder afterward, so take a backup first. A build from before `DELETE` can't be gone back to either. Nor can one from before `PUBLISH` took hashes, once a `RESTORE` has replied `CURRENT`.

## What's proved
The compiler proves the statements in this section for every input. The proofs assume that the store and the other libraries work as their authors say, and that the data began empty and was only changed by this code. They don't rule out a panic, which discards the change that it's in. They're about a request once it has been parsed, and about its reply before that's put into words.

The server takes each file's revision, expectations and SHA-256 at the uploader's word. So a file that's hashed and sent while it's half written counts as whole, and can be published.

**A save agrees, and only `RESTORE` takes it back.**
- A published save has every file that one of its members expects, at exactly the expected revision. That holds because the search's answer is checked on every call.
- A published save is only removed by `DELETE`. `PUBLISH` only replaces it by a newer one, in which no file that they share goes back, and `RESTORE` by an earlier one's files. Uploads, `DISCARD` and cleanup leave every save as it is.
- A set counts as newer if it advances a file and takes none back, even if it drops others, or if it only adds files. Only dropping files doesn't count.

**The last ten saves are kept, and a player can go back to one.**
- Until a save has ten later ones, or its slot is deleted, no change alters it, or the header or any piece of one of its files. That includes a cleanup whose list is out of date. No more than ten are kept.
- A `PUBLISH` or a `RESTORE` gets `ERR moved` exactly when its `@current` is wrong, and then changes nothing.
- With the right `@current`, `RESTORE` succeeds exactly when the generation is kept. For the published one it adds no save. For any other, the next generation has exactly the chosen save's files. Either way, in that one change, the slot is left with no other revision for a `PUBLISH` to draw on.
- A file that only an earlier save has, or that `RESTORE` or `DELETE` dropped, gets into no later `PUBLISH` unless it's sent again. Any of the player's devices can still send it.

**`DELETE` removes the whole slot or nothing.**
- It succeeds exactly when its `@current` is right. Otherwise it gets `ERR moved`, and changes no save or revision.
- In one change, the slot stops being counted, and is left with no save to download or restore and no revision for a `PUBLISH` to draw on. Any of its pieces that's still stored is listed for the cleanup.
- No generation is used twice under one name, so a stale `@current` never names a save of the next game. A stale `@0` is still accepted until that game's first save.
- Freeing what's listed, as the server also does when it starts, leaves every kept save and unpublished revision as it was.

**Revisions are never joined.**
- A piece is only ever stored under the revision and number that it was sent with.
- After every change, each whole file has all of its pieces, at their right lengths, and together they have the announced SHA-256. They don't change while that upload stays whole under that header.
- Every file of a kept save is whole.
- A download reads headers and pieces only of the one save that it was asked for.

**`PUBLISH` publishes, or says why not.** These assume that any `@current` is right.
- A file is never published at a higher revision than the request gave for it.
- A file that's given hashes is only published, or called `CURRENT`, if it has one of them.
- If some whole revisions of the listed files agree, aren't passed over and would be newer, a newer save of just those files is published. The exceptions are when the reply says `search-gave-up`, and when some set that agrees is over the size limit.
- Unless it gives up, the search misses no set that agrees and that it would prefer.
- The reply is `CURRENT` exactly when the published save has just the listed files and every given revision, in a copy that isn't passed over, and the server holds no later revision of any bare name, even an unfinished or a torn one. Without hashes, it compares revisions, and not contents.
- `REREAD` goes by each listed file's given revision, or else its highest, and names at least one file. After a misreading, it may leave out the file that really needs reading.
- The reply is `ERR old` exactly when a given revision is lower than the published one. Failing that, it's `ERR conflict` exactly when a given revision is the published one, and that copy has none of the file's hashes. A `PUBLISH` is otherwise only rejected if the revisions that `REREAD` would go by are all whole and agree. One that doesn't publish changes nothing.
- If a request gives every file's revision, and those have all arrived whole, agree and aren't passed over, no other revisions are published in their place.
- Once the game has stopped with a complete save, `REREAD` doesn't ask again for a file of it that has arrived whole, unless one of its files arrived whole under a wrong header that isn't passed over. If the request gives all of that save's revisions, and its hashes among any others, that holds whatever others were sent. With bare names, it only holds if nothing that was sent had or expected a later revision.

**Players are kept apart.**
- A connection only changes or downloads slots of the player whose token it gave. Matching a token to its player is the library's job.
- A change to one slot, including `DISCARD`, `DELETE` and cleanup, leaves every other slot's saves and unpublished revisions as they were. Players do share the disk, the memory and the queue of writes, so one can slow another down, or cause `ERR down` or `ERR busy`.

Some of these rules are also checked as the server runs. A file is only marked whole with the right number of pieces and the right SHA-256, and a whole file's pieces aren't changed. Every file of a published save is whole, and has what it expects. No change touches a file that stays published, or the pieces of a save that stays kept.

## What's only tested
Everything else is tested, but not proved.

- **Requests.** The tests cover parsing a request, handing it to the proved code and wording the reply. They also cover the limits, and the memory that saves and downloads take.
- **Uploads and downloads.** A good upload is accepted. A download sends every piece of its save, in order, and a slow one finishes.
- **The search.** It never gives up if the latest revisions agree, and only proposes sets that agree. It prefers files by name, and its choice is the set that's published. `REREAD` gives the right reason for each file.
- **Kept saves.** `HISTORY` lists the right saves and times, an unchanged file is stored once, and old data opens. Random uploads, saves, restores and deletions are compared with a plain model.
- **Cleanup.** The right revisions are evicted or cleaned up. The pieces of a dropped save or a deleted slot are freed before the reply, or after a crash within a minute of the start.
- **The uploader.** Its steps above work, and it gives the right hashes. It catches up in the end with a game that rewrites its files at random moments, and after random misreadings. The steps after a lost reply or a failure of the server aren't tested.
- **Players.** `HISTORY` lists only the player's own saves, and no other reply depends on another player's data. Two players are given random requests, and ones that reach the quotas, and their replies are compared with those that each gets alone.
- **Races and faults.** Uploads, downloads, `PUBLISH`, `RESTORE`, `DELETE` and the batches of a `DISCARD` or a cleanup are run at the same time. Crashes and disk faults are tried at each write, including those of a `DISCARD`, a `RESTORE` and a `DELETE`.

`stet prove --thorough` runs the proofs, and `stet test --thorough --scripts` runs the tests.

## How it's built
The code is in src/.
- **main.stet**, **talk.stet** and **protocol.stet** start the server, handle each connection and parse its requests. **download.stet** streams a save.
- **state.stet** has the stored tables, and the rules that every change has to keep. Every change goes through **changes.stet**.
- **upload.stet** collects pieces, and **quota.stet** limits them.
- **publish.stet** asks **search.stet** for a set, has **save.stet** check it, and otherwise asks **reread.stet** what to read again.
- **history.stet** keeps the save that's replaced and drops the earliest, **restore.stet** goes back to one, and **deletion.stet** removes a slot. **stamps.stet** explains how saves can have different files of the same revision.
- **cleanup.stet** removes the files that are no longer needed, a batch at a time, by way of **pruning.stet** or **trash.stet**.
- **integrity.stet**, **history_proof.stet**, **publish_proof.stet** and **search_proof.stet** have the terms and lemmas for the proofs, and never run.

The tests are of three kinds.
- The **.tests** files in src/ call the code directly, with the helpers in **samples.tests** and **steps.tests**. The plain model is in **slot_model.tests**.
- **src/scenes/** has a file for each feature. Its tests run the whole server on a simulated network, disk and clock.
- The scripts in **test/** run the built server, mostly with the largest inputs. **test/uploader.py** follows the uploader's steps above. **slow/** has a script that can take too long for `stet test --scripts`.

# Reviews

## 2027-01-08, of ed67b06
**No bug found.** All of this was tried on the built server:
- 548,500 random steps, with 526 kills, against a model of the rules in README.md and NOTES.md. No reply or download differed.
- Sixteen connections of two players uploading, downloading, restoring, discarding and deleting at once, with kills. No download was mixed or from a deleted game, and no generation came twice.
- Strangers, lines cut short, odd numbers, requests inside a piece's bytes, names that begin with another's, and a second server on the same folder.
- DELETE of 640 MiB with a hang-up, a kill or a download under way, and of three of the widest slots at once. DELETE and DISCARD also worked on a disk that uploads had filled (simulated, by limiting the server's writes).
- Downloads at 12 to 200 KB/s, for up to ten minutes, while another player saved.
- Data from three older builds, with kills during the first start.
- Each stored file cut short, altered or removed. The server refused to start, reset the one download, or lost nothing.

### For the owner to decide
README.md or NOTES.md names each of these gaps, so none counts as a bug. Each was seen, and could hurt a player. The worst come first. "Send N" and "play N" are as in the cases of the DELETE ticket: bag N and party N, which expect each other.

1. **A deleted game can become the next game's save.** Play 5, and `DELETE q @1`. A second device, following README's uploader, sends the old 5 again and stops at `ERR moved`. The new game sends 1, and `PUBLISH q @0 bag party` publishes the *old* game, after which the new one's files get `ERR old`. Giving revisions only puts it off: when the new game is later caught at `bag=6 party=7`, the old 5 is published, with no warning. Should `FILE` carry `@current`, or should a device that gets `ERR moved` take back what it sent?
2. **A half-written file can be published, and the finished one is then refused.** Play 1. Hash and send half of bag 2, and all of party 2. `PUBLISH` gives `PUBLISHED 2`. The true bag 2 gets `ERR conflict`, `PUBLISH` says `CURRENT 2`, and `DOWNLOAD` gives the half. Generation 1 can still be restored. Should the uploader have to read a file twice, with the same hash, before it publishes?
3. **Restoring the published save doesn't drop later uploads.** Play 1, and send 2. `RESTORE q @1 1` gives `CURRENT 1`, and `PUBLISH q @1 bag party` then publishes the 2 that the player meant to abandon. The history ticket asked for that reply, but NOTES.md's rule 10 has no such exception. Should "Going back" tell a client to send `DISCARD` after `CURRENT`?
4. **Ten mixed saves can push out every real one.** Play 1 to 10. Then send ten revisions of a new town that expects nothing, publishing after each, while party 11 is still missing. Each is published with bag 10 and party 10, and generations 1 to 10 are gone. Should a set that's earlier than the request's count among the ten?
5. **A file that's left out of `PUBLISH` silently leaves the save,** if nothing expects it and another file advances. A dropped one can also come back older: town 5, then no town, then town 1 were all published. Should dropping a file have to be asked for?
6. **Loading an earlier save stops all uploads.** Play 1 to 10, and send 3: both files get `ERR old`, until the player restores, deletes or plays past 10. Is that acceptable for something that players do so often?
7. **`REREAD` can name the wrong file forever.** Send bag 20, and party 20 misread as expecting `bag=29`. `PUBLISH q bag=20 party=20` gives `bag behind party` however often bag is read again. README's uploader recovers, since it announces every file again, but one that reads only what it's told to doesn't, though rule 5 says that it will. With bare names, a misread bag 90 does the same if it's unfinished, and if it's whole and expects nothing it's published, so the true bag gets `ERR old`. Should `REREAD` name both files, and should bare names go?
8. **A forgotten slot can't be deleted.** One `FILE` in each of 32 slots gives `ERR too_many_slots` from then on, and no request lists their names. Should one?
9. **Deleted bytes can stay on the disk.** A small save was still readable in the data folder a minute after DELETE's `OK`. After a kill during a large DELETE, `HISTORY` gave `HISTORY 0` but all 644 MB stayed until the DELETE was sent again, and no limit counts them. Should DELETE erase, and should the server finish the cleanup when it starts?
10. **One player can hold up the rest.** A hundred `PUBLISH`es of the widest slot delayed another player's `FILE` by 13 s. Deleted names also add up without limit: 20,000 took 6 s to make. Are all players with tokens still trusted?

## 2027-01-08, of 0e7dcd5
**One bug found.** This review looked where the last one didn't, again on the built server.

### Bug: README's uploader publishes a save that's half of one game and half of another
Here the bag expects nothing, and the party expects the bag. A desk and a laptop both played on from save 1, and each file holds the name of the device that wrote it.

1. Send bag 1, and party 1 expecting `bag=1`. `PUBLISH q @0 bag=1 party=1` gives `PUBLISHED 1`.
2. The desk sends bag 2, and party 2 expecting `bag=2`. `PUBLISH q @1 bag=2 party=2` gives `PUBLISHED 2`.
3. The laptop has its own bag 2, and party 3 expecting `bag=2`. Its round ends in `ERR moved`, and the player chooses to keep the laptop's save.
4. As README says, it remembers generation 2 and goes round again. The bag gets `ERR conflict`, the party gets `WHOLE`, and it sends `PUBLISH q @2 bag=2 party=3`.

**The right answer.** README gives that choice two outcomes: this device's save is published, or it's refused "and the player first has to restore a save that it follows from". So the desk's save 2 should stay until that restore. A party with another game's bag is the mixture that SPEC.md exists to stop.

**What it did.** It replied `PUBLISHED 3`, and `DOWNLOAD q` gave the desk's bag with the laptop's party. Later rounds got `ERR conflict` and `CURRENT 3`, so the mixture stayed published, and nothing in `HISTORY` or `DOWNLOAD` marks it. Save 2 was still kept, and `RESTORE q @3 1` and another round did publish the laptop's.

- **One device is enough.** Do steps 1 and 2, load save 1 in the game, play to the laptop's files, and do step 4.
- **It can happen with no error at all.** In step 4, let the laptop's game write bag 3 after the party is read. Both files get `WHOLE`, and `PUBLISH q @2 bag=3 party=3` gives `PUBLISHED 3`, again with the desk's bag 2. So an uploader that stops at `ERR conflict` isn't safe either.

The revision numbers do agree, so no claim is broken. It isn't the named limit that devices share *unpublished* revisions: the wrong bag is the published one, and the uploader sent nothing but its own true files.

### What else was tried
- 150 games of up to 123 files, whose expectations change as the party travels, rewritten during 6,000 rounds of README's uploader. Each caught up, and the search never gave up. Where one file expected all the towns, only real moments were published.
- 70,000 saves in one slot, and 1,000 saves of 256 files. No `PUBLISH` took over 0.1 s.
- Fifty players sending 9.4 GiB at once, and 150 slow downloads during uploads, each in 384 MB of memory. Filling the memory with saves gave `ERR down`, and `DOWNLOAD`, `DELETE` and a restart still worked.
- The time limits, in real time. The largest download finished at 38.5 KB/s, and at 30 KB/s was reset after half an hour. Pipelined uploads and downloads ran for over three minutes, and an idle connection was closed after five.
- Half-closed connections, CRLF, a bad line with 30 MB behind it, and a download piped back in.
- Forty stops by SIGTERM, SIGINT or SIGHUP among eight busy players. No acknowledged save was lost.
- Upgrading 1.9 GiB from before history, with a stop partway, and going back to two older builds. Neither of those harmed the data.
- A data folder that's reached through a link, or swapped for a copy while in use, which gave `ERR down` at the next large upload.
- One `PIECE` that tears eight nearly finished revisions of 16 MiB. That worked in 384 MB of memory, but in 128 MB the connection was reset.
- Twenty-one forms of `TOKENS`. A token with a space in it, or of 1,120 bytes, is accepted at the start but can never sign in.

### For the owner to decide
README.md or NOTES.md names each of these gaps or limits, and the last review didn't list them. Each was seen. The worst come first, numbered on from that review's.

11. **Another device can swap a file just before a `PUBLISH`.** After step 1 above, the desk sends its bag 2 and party 2, and the laptop then sends its own bag 2. The desk's `PUBLISH q @1 bag=2 party=2` publishes the laptop's bag with the desk's party, though every `FILE` and `PIECE` was accepted. Should `PUBLISH` be able to give each file's SHA-256?
12. **A game that renames all of its files is never saved again, and the player isn't told.** Play 1, and then send only `bag.dat` and `party.dat`. Revisions 2, 3 and 50 each got `ERR not_newer`, after which README's uploader just waits for the next save. Should such a set count as newer, or should the uploader tell the player?
13. **Paused downloads can use up the memory.** With 150 downloads that each paused for up to 50 s, and six players uploading flat out, the server grew to 1.3 GB. With `STET_MEMORY=384M`, thousands of writes got `ERR down`, and 749 downloads of a save that was still published were reset. Fifty paused downloads did no harm, and it recovered afterward. Should downloads be limited in number?
14. **Switching between two saves pushes out the other eight.** Play 1 to 10, and restore the ninth and the tenth in turn, nine times in all. `HISTORY` then has only copies of those two. Should a restored save take a second place among the ten?
15. **A save that's far too large never gets `ERR too_large`.** With 37 files of 16 MiB, the last gets `ERR full` after every `DISCARD`, so README's uploader would send 576 MiB a round forever. A file of over 16 MiB, a 257th file or a name like `New Town.sav` gets `ERR bad`, for which it has no step. Should it check the limits first, and tell the player?

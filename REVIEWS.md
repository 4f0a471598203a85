# Reviews

## 2027-01-08, of ed67b06
**No bug found.** All of this was tried on the built server:
- 548,500 random steps, with 526 kills, against a model of the rules in README.md and NOTES.md. No reply or download differed.
- Sixteen connections of two players uploading, downloading, restoring, discarding and deleting at once, with kills. No download was mixed or from a deleted game, and no generation came twice.
- Strangers, lines cut short, odd numbers, requests inside a piece's bytes, names that begin with another's, and a second server on the same folder.
- DELETE of 640 MiB with a hang-up, a kill or a download under way, and of three of the widest slots at once. DELETE and DISCARD also worked on a disk that uploads had filled (simulated, by limiting the server's writes).
- Downloads at 12 to 200 KB/s, for up to ten minutes, while another player saved.
- Data from three older builds, with kills during the first start.
- Each stored file cut short, altered or removed. The server refused to start, reset the one download, or lost nothing.

### For the owner to decide
README.md or NOTES.md names each of these gaps, so none counts as a bug. Each was seen, and could hurt a player. The worst come first. "Send N" and "play N" are as in the cases of the DELETE ticket: bag N and party N, which expect each other.

1. **A deleted game can become the next game's save.** Play 5, and `DELETE q @1`. A second device, following README's uploader, sends the old 5 again and stops at `ERR moved`. The new game sends 1, and `PUBLISH q @0 bag party` publishes the *old* game, after which the new one's files get `ERR old`. Giving revisions only puts it off: when the new game is later caught at `bag=6 party=7`, the old 5 is published, with no warning. Should `FILE` carry `@current`, or should a device that gets `ERR moved` take back what it sent?
2. **A half-written file can be published, and the finished one is then refused.** Play 1. Hash and send half of bag 2, and all of party 2. `PUBLISH` gives `PUBLISHED 2`. The true bag 2 gets `ERR conflict`, `PUBLISH` says `CURRENT 2`, and `DOWNLOAD` gives the half. Generation 1 can still be restored. Should the uploader have to read a file twice, with the same hash, before it publishes?
3. **Restoring the published save doesn't drop later uploads.** Play 1, and send 2. `RESTORE q @1 1` gives `CURRENT 1`, and `PUBLISH q @1 bag party` then publishes the 2 that the player meant to abandon. The history ticket asked for that reply, but NOTES.md's rule 10 has no such exception. Should "Going back" tell a client to send `DISCARD` after `CURRENT`?
4. **Ten mixed saves can push out every real one.** Play 1 to 10. Then send ten revisions of a new town that expects nothing, publishing after each, while party 11 is still missing. Each is published with bag 10 and party 10, and generations 1 to 10 are gone. Should a set that's earlier than the request's count among the ten?
5. **A file that's left out of `PUBLISH` silently leaves the save,** if nothing expects it and another file advances. A dropped one can also come back older: town 5, then no town, then town 1 were all published. Should dropping a file have to be asked for?
6. **Loading an earlier save stops all uploads.** Play 1 to 10, and send 3: both files get `ERR old`, until the player restores, deletes or plays past 10. Is that acceptable for something that players do so often?
7. **`REREAD` can name the wrong file forever.** Send bag 20, and party 20 misread as expecting `bag=29`. `PUBLISH q bag=20 party=20` gives `bag behind party` however often bag is read again. README's uploader recovers, since it announces every file again, but one that reads only what it's told to doesn't, though rule 5 says that it will. With bare names, a misread bag 90 does the same if it's unfinished, and if it's whole and expects nothing it's published, so the true bag gets `ERR old`. Should `REREAD` name both files, and should bare names go?
8. **A forgotten slot can't be deleted.** One `FILE` in each of 32 slots gives `ERR too_many_slots` from then on, and no request lists their names. Should one?
9. **Deleted bytes can stay on the disk.** A small save was still readable in the data folder a minute after DELETE's `OK`. After a kill during a large DELETE, `HISTORY` gave `HISTORY 0` but all 644 MB stayed until the DELETE was sent again, and no limit counts them. Should DELETE erase, and should the server finish the cleanup when it starts?
10. **One player can hold up the rest.** A hundred `PUBLISH`es of the widest slot delayed another player's `FILE` by 13 s. Deleted names also add up without limit: 20,000 took 6 s to make. Are all players with tokens still trusted?

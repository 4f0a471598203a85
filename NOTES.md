# Notes

## Open questions
- Should the start also free the revisions that a crash left partway through a DISCARD, or the cleanup after publishing? It keeps them, since it has to keep every unpublished revision, though one that's earlier than the published one can't be used again. They count toward their slot's room until its next DELETE, DISCARD, RESTORE or new save.

## Rules that must always hold
1. My published save never contains a file whose expectations another member breaks, and never lacks a file that a member expects.
2. Pieces from different revisions are never joined into one file. What I download is, byte for byte, the revision that was announced.
3. My last complete save stays downloadable until a newer complete one or a RESTORE replaces it, or I delete the slot, whatever I upload meanwhile and even if the server crashes.
4. PUBLISH never takes one of my files back to an earlier revision than the save that it replaces. Only RESTORE may replace a save with one that isn't newer.
5. If my save can't be published because its files disagree, I'm told which to read again, and once the game stops writing, doing so gets it published.
6. Nobody else can read or change my saves.
7. A PUBLISH never publishes a file at a higher revision than I gave for it.
8. Once the game has stopped with a complete, newer save within the limits, giving its revisions and reading again just the files that I'm told to gets that save published and then `CURRENT`, whatever higher revisions I misread and left unpublished.
9. Until I delete the slot, each of my last ten saves downloads byte for byte as it was published, whatever I upload, discard or restore, and even if the server crashes.
10. A restore publishes exactly the save that I chose. Once any RESTORE has succeeded, even of the published save, no other file that I sent before it gets into a later PUBLISH unless it's sent again, even after a crash.
11. A request with `@current` never replaces or deletes any save but the one that it names.
12. A DELETE removes the whole slot or nothing, even if the server crashes, and leaves every other slot as it was.
13. Once I've deleted a slot, no later request downloads or publishes a file that I sent to it before, unless I send that file again.
14. A file that I give hashes for is only published, or called `CURRENT`, if it has one of them.
15. Within a minute of starting, and with no request, the server frees any files that a crash left out of reach. It keeps every kept save and unpublished revision.

## Other rules
- A save is made of the files that the uploader lists when it asks to publish.
- A save is newer if no file that it shares with the published one goes back, and either one of those goes forward, or it only adds files. So a file can't be dropped until another one advances.
- A file's revision only goes back by RESTORE. Otherwise, in a new game, after loading an earlier save, or if a town is founded again at revision 1, the file gets `ERR old`. So does a `PUBLISH` that gives that revision, and with bare names, `REREAD` goes on naming the files that expect it. The player has to restore a save that's no later, delete the slot, or use a new one.
- A dropped file may come back at any revision, since uploads only go by the published save. So an uploader with an old copy can bring back a razed town, if no file expects otherwise.
- An expectation is exact. A file that expects revision 4 of another isn't content with revision 5, nor with a save that lacks that file.
- Files that expect nothing of each other always fit, even if they're from different moments.
- If several sets fit, the search prefers later revisions, first of the published save's files and then of new ones, each in the order of their names.
- If the preferred set is over the size limit, no other is tried. The reply names the files to read again, and is only `ERR too_large` once the latest revisions are whole and agree.
- A file keeps eight unpublished revisions. A ninth evicts the earliest that's torn or unfinished, or else the earliest of all.
- Publishing drops earlier revisions, even those that its hashes passed over, and all revisions of any file that wasn't listed, even one that another connection is still sending.
- DISCARD, and the cleanup after publishing, go a few files at a time. A revision that another connection publishes meanwhile is kept, but one that it only sends again may still be dropped. A crash can leave some behind, intact, until the next DELETE, DISCARD, RESTORE or new save.
- The files of a save that's no longer kept, and those that RESTORE or DELETE drops, are out of reach at once. Their disk space is freed before the reply. If that's cut short, it's freed at the next start, which tries again every five seconds while the disk fails, or by the next DELETE, DISCARD, RESTORE or new save under that name. That includes a DELETE that gets `ERR moved`, as one that's sent again does.
- Disk space counts as freed once the store holds none of those pieces. Its files shrink later, as it merges them in the background. That took seconds after a large DELETE, but removed bytes may stay in them for a day.
- A generation is never used twice under one name, or a late `@3` could replace or delete the next game's third save, against rule 11. So after `DELETE q @3`, a new game in `q` begins with `@0`, and its first save is generation 4.
- A restored save counts as a new one. It has the time of the RESTORE, and pushes out the earliest of ten, even if that's the one that was restored.
- RESTORE only gives `CURRENT` for the published generation itself. An earlier one with the very same files is published again.
- A file counts as unchanged, and is stored once, if the next save has the same revision of it, or if RESTORE brings it back. One that's uploaded again is stored again.
- A save that was published before history was kept has the time 0. Times follow the server's clock, so they can go back if it does.
- Announcing an unpublished revision with a different header starts it again. A published revision can't be altered, so the game has to write a later one, or the player has to restore an earlier save.
- A piece that repeats one that has arrived, or belongs to a whole file, is ignored.
- Names are case-sensitive.
- A connection is closed after five idle minutes, if a request takes over a minute to arrive, or if the client reads nothing of a reply for a minute.

### Limits
- Misreadings don't give way when a slot is full. A misread revision counts at its announced size until it's evicted, cleaned up or discarded, so 36 of the largest fill a slot. The true file then gets `ERR full`, and needs a DISCARD. Rule 8's "within the limits" includes that room.
- Devices share a slot's unpublished revisions. `@current` guards the save that's replaced, and only hashes guard whose files replace it.
- After a misread higher revision, rule 5 needs the uploader to give that file's revision, or to DISCARD. With a bare name, `REREAD` may name only that file, however often it's read again.
- The server can't tell that a file was left out of a save, unless another file expects it.
- A change that doesn't move the revision is only seen by the announced SHA-256. If the game stalls halfway through a write, and the uploader both hashes and sends that half-written file under its true revision, nothing tells the server. It can then replace the last good save, and the finished file gets `ERR conflict` until the game writes a later revision or the player restores the good save.
- If the game stops for good with files that disagree, README's uploader goes on getting `REREAD`, and doesn't tell the player, since that looks just like a save that's being written.
- After a start, one slot of 640 MiB left the disk in ten seconds, and six at once in a minute. So a crash that leaves more than about 4 GB may take longer than rule 15 allows.
- A player can't list their slots, or delete one save of a slot.
- A deleted slot leaves its name and up to three numbers on the disk for good. They count toward no limit.
- A download whose save stops being kept, or is deleted, usually finishes, but it's reset if the store compacts meanwhile, and the client has to download another save. Any download is reset after half an hour, so the largest save needs 37 KB/s.
- Players get no fair share, since those with tokens are trusted not to flood the server. One can take every connection, or hold up everyone's writes: a `PUBLISH` of the widest slot takes half a second, and a hundred at once delayed another player by 40 s. A `DELETE` of it takes two seconds.

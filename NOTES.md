# Notes

## Rules that must always hold
1. My published save has every file that a member expects, at exactly the expected revision.
2. Pieces from different revisions are never joined into one file. What I download is, byte for byte, the revision that was announced.
3. Until I delete the slot, each of my last ten saves downloads byte for byte as it was published, whatever I upload, discard or restore, and even if the server crashes. The latest stays published until a newer complete one or a RESTORE replaces it.
4. PUBLISH never takes one of my files back to an earlier revision than the save that it replaces. Only RESTORE may replace a save with one that isn't newer.
5. If my save can't be published because its files disagree, I'm told which to read again. Once the game has stopped with a complete, newer save within the limits, which include the slot's room, reading just those gets it published and then `CURRENT`. If I give its revisions, that holds whatever higher ones I misread and left unpublished. There are two exceptions:
   - After a misread higher revision under a bare name, `REREAD` may name the same file however often it's read again. I have to give the revision, or DISCARD.
   - After a misread expectation, `REREAD` may name only the file that's expected, as in `bag behind party` when it's the party that was misread. I have to announce the misread file again, as README's uploader does in every round.
6. Nobody else can read or change my saves.
7. A PUBLISH never publishes a file at a higher revision than I gave for it. If I gave hashes, the file is only published, or called `CURRENT`, if it has one of them.
8. A RESTORE publishes exactly the save that I chose, and a DELETE removes the whole slot or nothing, even if the server crashes. Every other slot stays as it was.
9. Once a RESTORE or a DELETE has succeeded, no file that I sent to the slot before it gets into a later PUBLISH, unless it's in the restored save or I send it again. After a DELETE, no later request downloads one either. That holds even after a crash, and even if I restored the published save.
10. A request with `@current` never replaces or deletes any save but the one that it names.
11. Within a minute of starting, and with no request, the server frees any files that a crash left out of reach, up to about 4 GB of them. More may take longer. It keeps every kept save and unpublished revision.

## Other rules

### Requests
- Names are case-sensitive. A hash may be in either case, a number may have leading zeros, and a line may end in CR LF. Replies have small letters in hashes, and no leading zeros.
- A connection is closed after five idle minutes, if a request takes over a minute to arrive, or if the client reads nothing of a reply for a minute.

### Uploads
- Announcing an unpublished revision with a different header starts it again. A published revision can't be altered, so the game has to write a later one, or the player has to restore an earlier save. The order of a header's expectations doesn't make it different.
- A piece that repeats one that has arrived, or belongs to a whole file, is ignored.
- A file keeps eight unpublished revisions. A ninth evicts the earliest that's torn or unfinished, or else the earliest of all.
- A revision takes up its announced size of the slot's room until it's evicted, cleaned up or discarded, so 36 misreadings of the largest size fill a slot.
- In a new game, after loading an earlier save, or if a town is founded again at revision 1, a file that's earlier than the published one gets `ERR old`. With bare names, `REREAD` goes on naming the files that expect it. The player has to restore a save that's no later, delete the slot, or use a new one.
- A dropped file may come back at any revision, since uploads only go by the published save. So an uploader with an old copy can bring back a razed town, if no file expects otherwise.

### Publishing
- If several sets fit, the search prefers later revisions, first of the published save's files and then of new ones, each in the order of their names.
- If the preferred set is over the size limit, no other is tried. The reply names the files to read again, and is only `ERR too_large` once the latest revisions are whole and agree.
- The server can't tell that a file was left out of a save, unless another file expects it.
- A half-written file that's published replaces the last good save. The finished file then gets `ERR conflict`, until the game writes a later revision or the player restores the good save.
- If the game stops for good with files that disagree, README's uploader goes on getting `REREAD`, and doesn't tell the player, since that looks just like a save that's being written.

### Kept saves
- A restored save counts as a new one. It has the time of the RESTORE, and pushes out the earliest of ten, even if that's the one that was restored. So switching between two saves nine times leaves only copies of those two.
- Whatever a PUBLISH publishes takes a place among the ten, even an earlier set than the one that it gave. So ten saves that only advance a town, while the party's next revision is still missing, push out all the others.
- A file counts as unchanged, and is stored once, if the next save has the same revision of it, or if RESTORE brings it back. One that's uploaded again is stored again.
- Times follow the server's clock, so they can go back if it does.
- A download whose save stops being kept, or is deleted, usually finishes, but it's reset if the store compacts meanwhile, and the client has to download another save. Any download is reset after half an hour, so the largest save needs 37 KB/s.
- A player can't list their slots, or delete one save of a slot. A slot whose name they've forgotten counts among their 32 for good.

### Cleanup
- Publishing drops earlier revisions, even those that its hashes passed over, and all revisions of any file that wasn't listed, even one that another connection is still sending.
- DISCARD, and the cleanup after publishing, go a few files at a time. A revision that another connection publishes meanwhile is kept, but one that it only sends again may still be dropped. A crash can leave some behind, intact. The start keeps those, so they take up the slot's room until its next DELETE, DISCARD, RESTORE or new save.
- The files of a save that's no longer kept, and those that RESTORE or DELETE drops, are out of reach at once. Their disk space is freed before the reply. If that's cut short, it's freed at the next start, which tries again every five seconds while the disk fails, or by the next DELETE, DISCARD, RESTORE or new save under that name. That includes a DELETE that gets `ERR moved`, as one that's sent again does.
- Disk space counts as freed once the store holds none of those pieces. Its files shrink later, as it merges them in the background. That took seconds after a large DELETE, but removed bytes may stay in them for a day.
- A deleted slot leaves its name and up to three numbers on the disk for good. They count toward no limit.

### Running the server
- Players get no fair share, since those with tokens are trusted not to flood the server. One can take every connection, or hold up everyone's writes: a `PUBLISH` of the widest slot takes half a second, and a hundred at once delayed another player by 40 s. A `DELETE` of it takes two seconds.
- Downloads aren't limited in number, and paused ones take memory. With 150 that each paused for up to 50 s, while six players uploaded flat out, the server grew to 1.3 GB. With `STET_MEMORY=384M`, writes then got `ERR down` and downloads were reset, until it recovered. Fifty did no harm.
- Every slot's published save has a row in memory. If those fill it, writes get `ERR down`, though `DOWNLOAD`, `DELETE` and a restart still work.
- A `PIECE` that tears eight nearly finished revisions of 16 MiB works in 384 MB of memory, but in 128 MB its connection is reset.
- If the data folder is swapped for a copy while the server runs, a later write gets `ERR down`. If a stored file is damaged, the server may refuse to start, or reset the download that needs it.

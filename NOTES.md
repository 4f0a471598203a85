# Notes

## Open questions
SPEC.md doesn't settle these. Each has the answer that the server gives today.

- **What makes a save newer?** Files have revisions, but a save has no clock. A save is newer if no file that it shares with the published one goes back, and either one of those goes forward, or it only adds files. So a file can't be dropped until another one advances, and a new game, whose revisions start again, needs a new slot.
- **Is an expectation exact?** Yes. A file that expects revision 4 of another isn't content with revision 5, nor with a save that lacks that file.
- **Which files make up a save?** Those that the uploader lists when it asks to publish. The server can't tell that a file was left out, unless another file expects it.
- **How is a change seen if the revision doesn't move?** By a SHA-256 that the uploader announces before it sends the pieces. If the game stalls halfway through a write, and the uploader both hashes and sends that same half-written file under a valid revision, nothing tells the server.
- **May a player delete a save?** No, since the last complete save has to stay downloadable.

## Rules that must always hold
1. My published save never contains a file whose expectations another member breaks, and never lacks a file that a member expects.
2. Pieces from different revisions are never joined into one file. What I download is, byte for byte, the revision that was announced.
3. My last complete save stays downloadable until a newer complete one replaces it, whatever I upload meanwhile and even if the server crashes.
4. Publishing never takes one of my files back to an earlier revision than the save that it replaces.
5. If my save can't be published because its files disagree, I'm told which to read again, and once the game stops writing, doing so gets it published.
6. Nobody else can read or change my saves.

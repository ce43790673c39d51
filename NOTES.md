# Notes

## Open questions
- **Should `get -o` or `checkout` refuse an output that's inside some other store?** Rule 14 is taken to
  be about stores that are moved. So an output goes where you name it, unless that's in the command's own
  store, and `get round.obj -o laptop/catalog` would replace the laptop's catalog.

## Rules that must always hold
1. Every file comes back byte for byte. If the disk has damaged it, I'm told, and get no wrong bytes.
2. No file takes more steps to get back than I allow, and a favorite no more than favorites may.
3. Deleting a file never strands another that was based on it.
4. A difference is used only when it's smaller than the whole file.
5. A crash, a full disk or a second command never leaves a change half made. A change that's killed in
   this release leaves me nothing to clear by hand.
6. A sealed pack is never changed, and is only deleted once no file needs it.
7. If a file is its base with one stretch inserted, deleted or replaced, its difference takes at most
   the new bytes plus 100.
8. No restored backup leads the program to delete a pack that the latest catalog needs, except that if
   the only newer packs are those of the very change that the backup caught, it may count as killed.
9. Until I forget a snapshot, it checks out with exactly the paths and bytes that I saved, whatever I
   save, add, rename, remove, forget or repack meanwhile.
10. Forgetting deletes only versions that no remaining snapshot holds, and never a favorite or a file
    that I added or renamed.
11. After a rename, the new name gives exactly the bytes that the old one gave before it.
12. A rename happens whole or not at all, and one that's refused changes nothing.
13. A stored file's bytes are ones that it really had, within the limit that README.md gives.
14. A command never changes any store but the one that it began in.
15. A damaged file never replaces another, even a damaged one.

## Other rules
- A step is one difference applied, so a whole copy takes 0. Each store has its own limits: 4 steps
  unless its owner chooses otherwise, and 1 for a favorite.
- A favorite's limit holds from the moment that a file becomes one, even if that costs space.
- Saving a design again under the same name is refused unless the bytes are the same.
- `add` may miss the best base, so rule 7 is about the base that's chosen. It passes over any file of
  more than four times the size, even one that this was cut from. Of the rest, it measures the four
  whose samples are most alike. If there are fewer, it looks at the four whole copies nearest in size
  too, and measures those whose shared ends come to 4 KB, or half of the smaller file.
- A restored backup that leaves no newer pack counts as current. Changes go on from its catalog and its
  snapshot numbers, and delete the packs that they free.
- If the folder has a pack that was saved after its catalog, `verify` and every change are refused,
  until the latest catalog is back or that pack is moved away. `get` and `report` still run, if the
  packs that they need are there. It's the same with a catalog from another store, or from a copy that
  has since changed.
- Each new pack gets the usual permissions of a new file, whatever the design or the old packs had.
- `add` stores a file under the last part of its path, and names are compared exactly.
- If a command names several files and one is refused, it changes nothing.
- A renamed file keeps its favorite mark, and its old name is free. The new name may be any but an empty
  one. Renaming a stored file to its own name succeeds, and leaves it as it is.
- `rename` refuses a name that another file has, even with the same bytes. `--replace` deletes that file
  and its mark as `remove` would, so it's refused if a damaged file is based on it.
- `rename --replace` is refused if a snapshot holds the other file, even if the bytes are the same, since
  rule 9 needs it. Rename that version out of the way first, or forget its snapshots.
- A damaged file can take a free name, even with `--replace`, and stays damaged. If it would replace
  another file, the refusal says that it's damaged, whatever else stands in the way.
- `init` needs a new or empty folder.
- `get -o` replaces the file that it names, but never writes inside the store's folder.
- The store's limit holds for favorites too, even if theirs is set higher.
- A command whose store is moved finishes in that folder, wherever it now is, and gives no warning. It
  has begun there even while it waits for a pipe or for another command.
- A pack or a catalog that's a link is refused. The store's folder itself may be one.
- Commands on one store wait for each other. Those that only read can run together.
- `add` reads all of its pipes into memory before it waits for the store.
- Earlier releases may refuse a store that this one has changed. Their stores still open.
- A catalog from a release that recorded no seals can take another store's pack for its own, and
  delete it. One repack gives it seals.
- `report` is refused if a pack is missing or too short for its files. It doesn't count unused packs.
- A removed file's bytes stay on the disk until the next repack, if others share its pack.
- A killed change leaves a `catalog.draft-N` file with its packs' seals, and maybe `.pack.staged` files.
  The next change deletes its packs, and then every draft and staged file, even those from a backup.
- If any newer pack isn't shown to be that draft's, as after a kill of an earlier release, the catalog
  counts as older. The refusal names all the newer packs, and keeps them, the drafts and the staged files.
- An old pack that no file uses any more is kept while the store is damaged, unless this change freed it.
- A store whose catalog is read-only can't be changed.
- A repack needs room for the new pack beside the old ones, and for another copy of each file whose base
  is too large. It makes every difference again, so the first repack of an earlier release's store may
  come out larger.
- The catalog takes about 2 KB for each file, and 35 bytes for each pack that was ever written, so a
  store of tiny files reports a negative saving.
- Adding a damaged file again mends it. A damaged file is never chosen as a base.
- A repack is refused while any file is damaged, and so is removing a damaged file's base without it.
- Only the catalog says what's in the packs, and it can't be rebuilt from them. Back up the whole folder.
- `save` searches for a base as `add` does, and also measures a changed file against its version in the
  latest snapshot, where the limits allow that base.
- A file whose path and bytes match a version in any remaining snapshot shares it, and mends it if it's
  damaged. A version that has outlasted its snapshots is an ordinary file, and isn't shared.
- Snapshots count from 1, and no number is used again. A refused save uses none.
- A save is refused for a link, pipe, socket or device below its folder, anything unreadable, a path
  that isn't UTF-8 (even an empty folder's), or a folder that is the store or inside it. So is one
  whose new version's name is taken, even by the same bytes. The folder itself may be a link.
- `save` reads one file at a time, so a file that's edited before or after its turn is saved as it was
  at its turn, even if it was only half exported.
- A note can't have a tab or any of Unicode's line breaks. A path can, and `list` prints it as it is.
- `remove` refuses a version that a snapshot holds, and names those snapshots.
- A renamed version stays in its snapshots at the same paths. `list` shows its new name, and saves share it.
- A version counts as a file that I added once `add` has been given its name and its bytes, even if that
  only mended it, or once it has been given another name, even if it's renamed back. So it outlasts its
  snapshots until it's removed. One that an earlier release renamed counts once it's renamed again.
- `forget` is refused if a damaged file that a remaining snapshot holds is based on a version that would
  go: mend it, or forget those snapshots together. If no snapshot holds the damaged file, its base stays
  as an ordinary file, with a warning.
- A checkout appears whole or not at all. It's built in `.partial-tree-of-NAME` beside its folder, so
  NAME has to be 17 bytes shorter than the disk allows. A kill can leave that behind, until the next
  checkout that makes the same folder.
- Checked-out files and folders get the usual permissions of new ones.

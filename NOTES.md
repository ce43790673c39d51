# Notes

## Rules that must always hold
1. Every file comes back byte for byte. If the disk has damaged it, I'm told, and get no wrong bytes.
2. No file takes more steps to get back than I allow, and a favorite no more than favorites may.
3. Deleting a file never strands another that was based on it.
4. A difference is used only when it's smaller than the whole file.
5. A change happens whole or not at all, even through a crash, a full disk or a second command, and one
   that's refused changes nothing. One that's killed in this release leaves me nothing to clear by hand.
6. A sealed pack is never changed, and is only deleted once no file needs it.
7. If a file is its base with one stretch inserted, deleted or replaced, its difference takes at most
   the new bytes plus 100.
8. No restored backup leads the program to delete a pack that the latest catalog needs, except that if
   the only newer packs are those of the very change that the backup caught, it may count as killed.
9. Until I forget a snapshot, it checks out with exactly the paths and bytes that I saved, whatever I
   save, add, rename, remove, forget or repack meanwhile.
10. Forgetting deletes only versions that no remaining snapshot holds, and never a favorite or a file
    that I added or renamed.
11. After a rename, the new name gives exactly the bytes that the old one gave before it.
12. A damaged file never replaces another, even a damaged one.
13. A stored file's bytes are ones that it really had, within the limit that README.md gives.
14. A command never changes any store but the one that it began in, apart from the output of `get -o` or
    `checkout`. That goes where I name it, even into another store, unless it's in the command's own.

## Other rules

### Files and names
- `init` needs a new or empty folder.
- `add` stores a file under the last part of its path, and refuses a name that's stored with other bytes.
  Names are compared exactly, and `--as` and `rename` take any but an empty one.
- If a command names several files and one is refused, the whole command is.
- `get -o` replaces the file that it names.
- Renaming a stored file to its own name succeeds, and leaves it as it is.
- `rename` counts a name as taken even if that file has the same bytes. `--replace` deletes the file as
  `remove` would, so it's refused whenever that would be.

### Bases and space
- A favorite's limit holds from the moment that a file becomes one, even if that costs space. The store's
  limit holds for favorites too, even if theirs is set higher.
- `add` may miss the best base, so rule 7 is about the base that's chosen. Of the files that the limits
  allow, it measures the four whose samples are most alike. If there are fewer, it looks at the four whole
  copies nearest in size too, and measures those whose shared ends come to 4 KB, or half of the smaller
  file. `save` also measures a changed file against its version in the latest snapshot, if the limits allow.
- A removed file's bytes stay on the disk until the next repack, if others share its pack.
- A repack needs room for the new pack beside the old ones, and for another copy of each file whose base
  is too large. It makes every difference again, so the first repack of an earlier release's store may
  come out larger.
- The catalog takes about 2 KB for each file, and 35 bytes for each pack that was ever written, so a
  store of tiny files reports a negative saving. `report` doesn't count unused packs.

### Snapshots
- Snapshots count from 1, and no number is used again. A refused save uses none.
- A save is refused for a socket below its folder, anything unreadable, a path that isn't UTF-8 (even an
  empty folder's), or a folder that is the store or inside it. So is one whose new version's name is taken,
  even by the same bytes. The folder itself may be a link.
- `save` reads one file at a time, so a file that's edited before or after its turn is saved as it was
  at its turn, even if it was only half exported.
- A note can't have a tab or any of Unicode's line breaks. A path can, and `list` prints it as it is.
- `list` shows a renamed version's new name, and saves go on sharing it. A version that has outlasted its
  snapshots is an ordinary file, and isn't shared.
- A version counts as added once `add` has been given its name and its bytes, even if that only mended it.
  One that an earlier release renamed only counts as renamed once it's renamed again.
- When `remove` refuses a version, it names the snapshots that hold it.
- A checkout appears whole or not at all. It's built in `.partial-tree-of-NAME` beside its folder, so
  NAME has to be 17 bytes shorter than the disk allows. A kill can leave that behind, until the next
  checkout that makes the same folder. Its files and folders get the usual permissions of new ones.

### Damage
- Adding a damaged file again mends it, and so does a save that shares it. It's never chosen as a base.
- A repack is refused while any file is damaged, and so is removing a damaged file's base without it.
- A damaged file that takes a free name stays damaged, and `--replace` doesn't stop that rename. If it
  would replace another file, the refusal says that it's damaged, whatever else stands in the way.
- `forget` is refused if a damaged file that a remaining snapshot holds is based on a version that would
  go: mend it, or forget those snapshots together. If no snapshot holds the damaged file, its base stays
  as an ordinary file, with a warning.
- `report` is refused if a pack is missing or too short for its files.
- An old pack that no file uses any more is kept while the store is damaged, unless this change freed it.

### The store's folder
- Only the catalog says what's in the packs, and it can't be rebuilt from them.
- Commands on one store wait for each other. Those that only read can run together.
- `add` reads all of its pipes into memory before it waits for the store.
- A command has begun in its store even while it waits for a pipe or for another command, and gives no
  warning if that store is moved.
- A pack or a catalog that's a link is refused. The store's folder itself may be one.
- A store whose catalog is read-only can't be changed.
- A killed change leaves a `catalog.draft-N` file with its packs' seals, and maybe `.pack.staged` files.
  The next change deletes its packs, and then every draft and staged file, even those from a backup. But
  if any newer pack isn't shown to be that draft's, as after a kill of an earlier release, the catalog
  counts as older, and all of those files are kept.
- A catalog from another store, or from a copy that has since changed, is refused as an older one is.
  Under any of these, `get` and `report` still run if the packs that they need are there.
- Changes that go on from a restored backup's catalog delete the packs that they free.
- Earlier releases may refuse a store that this one has changed. Their stores still open.
- A catalog from a release that recorded no seals can take another store's pack for its own, and
  delete it. One repack gives it seals.

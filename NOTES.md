# Notes

## Open questions
- **What is a step, and how many are allowed?** The spec doesn't say. Here a step is one difference
  applied, so a whole copy takes 0. Each store has its own limits: 4 steps unless its owner chooses
  otherwise, and 1 for a favorite.
- **Is "close to a root" a wish or a rule?** Here it's a rule, which holds from the moment that a
  file becomes a favorite, even if that costs space.
- **What if a design is saved again under the same name?** It's refused unless the bytes are the
  same, so that adding never loses a design.
- **What if an older catalog is put back?** If the folder has a pack that was saved after it, `verify`
  and every change are refused, until the latest catalog is back or that pack is moved away. `get` and
  `report` still run, if the packs that they need are there. It's the same with a catalog from another
  store, or from a copy that has since changed. But earlier releases recorded no seals, so their
  catalogs can still take another store's pack for their own, and delete it. A repack replaces their
  packs with one whose seal is recorded.
- **May a backup be restored over a live store?** Restore it into an empty folder. A backup that was
  made during a change, or after a killed one, has a `catalog.draft-N` file. Copied over the live
  store, that makes every later pack look unsaved, and the next change deletes them. The alternative
  is to have you move a killed change's packs away by hand, every time.
- **Who may read the packs?** Each new one gets the usual permissions of a new file, whatever the
  design or the old packs had. To keep a store private, restrict its folder. The alternative is to
  give packs the catalog's permissions.

## Rules that must always hold
1. Every file comes back byte for byte. If the disk has damaged it, I'm told, and get no wrong bytes.
2. No file takes more steps to get back than I allow, and a favorite no more than favorites may.
3. Deleting a file never strands another that was based on it.
4. A difference is used only when it's smaller than the whole file.
5. A crash, a full disk or a second command never leaves a change half made.
6. A sealed pack is never changed, and is only deleted once no file needs it.

## Other rules
- A file is stored under the last part of its path, and names are compared exactly.
- If a command names several files and one is refused, it changes nothing.
- `init` needs a new or empty folder.
- `get -o` replaces the file that it names, but never writes inside the store's folder.
- The store's limit holds for favorites too, even if theirs is set higher.
- Commands on one store wait for each other. Those that only read can run together.
- `add` reads all of its pipes into memory before it waits for the store.
- Once this release has changed a store, earlier ones refuse it, and call its catalog damaged.
- `report` is refused if a pack is missing or too short for its files. It doesn't count unused packs.
- A removed file's bytes stay on the disk until the next repack, if others share its pack.
- A change that's killed, or can't write its catalog, leaves a `catalog.draft-N` file, which lets the
  next change delete its packs. If there's none, as after a kill of the first release, the refusal
  lists those packs, and they have to be moved away by hand.
- An old pack that no file uses any more is kept while the store is damaged, unless this change freed it.
- A store whose catalog is read-only can't be changed.
- A repack needs room for the new pack beside the old ones. It makes every difference again, so the
  first repack of an earlier release's store may come out larger.
- The catalog takes about 2 KB for each file, and 35 bytes for each pack that was ever written, so a
  store of tiny files reports a negative saving.
- Adding a damaged file again mends it. A damaged file is never chosen as a base.
- A repack is refused while any file is damaged, and so is removing a damaged file's base without it.
- Only the catalog says what's in the packs, and it can't be rebuilt from them. Back up the whole folder.

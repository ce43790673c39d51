# bottles

A store for large, similar design files. It keeps a few of them whole, and the rest as
copy-and-insert differences from a relative. Getting a file back takes one step for each difference
between it and a whole copy, and you set the most steps that any file, or a favorite, may take.

Build it with `stet build -o tmp/bottles`, and put that on your PATH. Here `shelf` is the store's folder:

    bottles shelf init --max-steps 4 --favorite-steps 1   # these are the defaults
    bottles shelf add round.obj sloped.obj
    bottles shelf add draft.obj --as gold-cap.obj
    bottles shelf favorite gold-cap.obj                   # unfavorite undoes it
    bottles shelf repack                                  # takes init's options, to change the limits
    bottles shelf report
    bottles shelf get sloped.obj -o copy.obj              # without -o, to standard output
    bottles shelf rename sloped.obj final.obj             # --replace deletes any other final.obj
    bottles shelf remove round.obj
    bottles shelf verify

The report draws the trees:

    FILE                    SIZE     STORED  STEPS  BYTES READ
    sloped.obj         2,177,313  2,177,313      0   2,177,313
    ├─ gold-cap.obj *  2,177,593     82,013      1   2,259,326
    └─ round.obj       2,177,793    164,447      1   2,341,760

    Files:      3, of which 1 whole
    Most steps: 4, or 1 for a favorite (*)
    Full size:  6,532,699 bytes
    On disk:    2,430,312 bytes, with 6,539 for the catalog, seals and old data
    Saved:      4,102,387 bytes (62.8%)

`add` measures a file against its nearest relatives and moves nothing else. `repack` rearranges all
the files into one new sealed pack, so run it after many changes: it can save several times the space.
It searches for small trees, and may not find the smallest. The exit code is 1 for a refusal, damage
or a failed read or write, 2 for a wrong command line, and 141 if the output's reader has left.

**A file is never based on one that's more than four times its size,** so a small part doesn't cost a
read of a large model. The rule is for each step, so two steps can reach a file of 16 times the size.
Earlier releases had no such rule. A repack brings their stores under it, even if that takes more bytes.

`add` and `save` are refused, name the file and change nothing if **a file's size or modification time
changes while it's read**. Run them again once it's finished. That misses an edit that changes neither,
and may then store a mix of old and new bytes: one within a tick of the disk's clock after the last
(a few milliseconds, or 2 s on FAT), one that puts the time back, a write through a memory mapping, or a
single long write that was already under way. A pipe is read to its end.

`rename` keeps a file's bytes and its favorite mark, and frees its old name. It refuses a name that
another file has, unless you give `--replace`, which deletes that file and its mark in the same change.
A damaged file can take a free name, but can't replace another.

A command finishes in the folder that it began in, even if you move that away and put another store in
its place. The other store isn't touched, so look for that command's changes in the folder that you moved.

To keep a store private, restrict its folder. Restricting its files doesn't outlast a repack, since
each new pack gets the usual permissions.

On four cores, 300 files of 20 MB (6 GB) took about 30 s to add and 30 s to repack, and ended up in
134 MB. Getting one back took 0.04 s. Each core holds a few whole files in memory, there 360 MB in all.

## Snapshots
A snapshot is every file below a folder, hidden ones too. Here is a day's work on the folder `flask`:

    $ bottles shelf save flask
    Snapshot 1: 3 new, 0 changed, 0 gone, 0 unchanged
    $ bottles shelf save flask --note "wider shoulder"
    Snapshot 2: 1 new, 1 changed, 0 gone, 2 unchanged
    $ bottles shelf log
    1	2027-01-08 09:12	3	
    2	2027-01-08 14:05	4	wider shoulder
    $ bottles shelf list 2
    .views@2
    caps/gold.mtl@1
    caps/round.obj@1
    round.obj@2
    $ bottles shelf checkout 1 morning      # a new folder, as flask was at 09:12 UTC
    $ bottles shelf favorite round.obj@1    # this version will outlast its snapshot
    $ bottles shelf forget 1

A new or changed file becomes the version `PATH@N`, unless a snapshot already holds that path with those
bytes. A version is a stored file like any other, but `remove` refuses it while a snapshot holds it.
`forget` deletes the versions that only those snapshots held, except favorites and any that you've
renamed or also given to `add`. Empty folders, permissions and times aren't kept, and a link, pipe or
device refuses the save. The store may be below the folder, and is left out.

`rename --replace` won't delete a version that a snapshot holds either. You can rename the version
itself, and its snapshots go on holding it at the same path. It then counts as a file that you added, even
if you rename it back, so it outlasts them until you remove it.

If `verify` finds a snapshot damaged, save a folder that has those files, or add each again, as in
`add round.obj --as round.obj@1`. Or forget all the damaged snapshots together, and remove the damaged
files that are left. Then repack.

`save` and `checkout` go a file at a time. 150 files of 20 MB took 22 s and 184 MB of memory to save,
9 s to save again, and 9 s to check out. As with `add`, each new file has its own pack and is compared
with every stored file's samples, so 8,000 tiny files took 63 s the first time, and 0.6 s after that.
Each snapshot adds about twice the length of its paths to the catalog.

## Backups
Back up the whole folder, and **restore it into an empty folder**. Copied over a live store, a backup
brings an older catalog, so `verify` and every change are refused, name the newer packs and delete
none. Put the latest catalog back, or move those packs away. That protection has limits:
- If the backup caught a change, running or killed, and the only newer packs are that very change's,
  it may count as killed. The next change then deletes them, even if it had finished or was run again.
- A killed change's pack numbers are used again. If the backup has such a pack, the copying itself
  overwrites the later pack of that name.
- If there's no newer pack, nothing shows that the catalog is older, and the store goes on from it.
  It then gives out the numbers of the snapshots that came after the backup again.

## What's proved
The *catalog* is the store's list of its files and snapshots. The *packs* hold the files' bytes, and each
ends with a checksum, its *seal*. The proofs know a file by its size and its SHA-256, and trust Stet's
library to do what it says. They leave two gaps:
- To "keep" a file means that the catalog still lists it, with its size, checksum and favorite mark.
  That its bytes then come back from the disk is only tested, and checked each time that you get it.
- They speak of the catalog that a command loaded, and of what it found when it looked. So **don't copy
  files into the store's folder while a command runs**. That can lose files. Moving the folder is safe.

**Differences**
- Applying a difference to its base gives back exactly the file that it was made from.
- If a file is its base with one stretch inserted, deleted or replaced, its difference takes at most
  the new bytes plus 100. Finding that base among the stored files is only tested (see NOTES.md).
- What a command writes to a pack for a file is that file, or a difference that rebuilds it. The catalog
  records the right base, and where those bytes were written.
- Every file leads through its bases to a whole copy, within the steps that it's allowed. So deleting
  a file never strands another.
- Every stored difference is smaller than its file.
- Every difference that this release writes has a base of at most four times its file's size.

**Files.** Every command keeps every file and both limits on steps, and adds no file, except that:
- `add` stores what it read from each file that you named, and `save` stores its new versions. That
  they add nothing else is only tested.
- `remove` deletes just the files that you named.
- `rename` moves a file and its mark to the new name. It only deletes another file with `--replace`,
  and only once the file that takes its name has been rebuilt and checked.
- `favorite` and `unfavorite` change just the marks of the files that you named.
- `forget` only deletes a file that a save made, that you've never given to `add` or renamed with this
  release, that isn't a favorite and that no remaining snapshot holds. That it deletes all of those is
  only tested.
- `repack` sets the limits that you asked for.

**Snapshots**
- Every snapshot keeps the same contents at the same paths until you forget it, even if you rename its
  versions. `forget` deletes just the snapshots that you named.
- `save` adds one snapshot, under a number that this catalog has never used. It has just the files that
  were found in the folder, with the bytes that were read. Finding them all is only tested.
- `checkout` writes just the snapshot's paths, each with its saved bytes, and only gives the folder its
  name once all are written. Writing each file, and keeping it inside the folder, are only tested.

**The disk**
- A command opens one folder to change, and writes and deletes only through that, apart from making
  `init`'s folder and the output that you name for `get` or `checkout`. That this leaves alone a store
  that's moved into place is only tested, by moving one in between the file operations of each command.
- A change only succeeds if no pack failed to be written, and the new catalog was synced and put in
  place. That catalog reads back as it was saved, and records the seal of each new pack.
- A new pack is only written after its name was found to be free.
- A change only deletes a pack in these three cases:
  - It has just saved a catalog that doesn't use the pack.
  - The pack is older than the catalog and unused, and the store has passed `verify`'s check.
  - The pack is newer than the catalog, and every newer pack has the seal that an unfinished change
    noted for it. Keeping those notes, and clearing that change's temporary files, are only tested.
- A change deletes no pack if it finds a sound one whose seal isn't the one that the catalog records,
  as with another store's catalog. Reading the seals is only tested.
- `verify` only succeeds if every pack in use has passed the check of its seal, and any unused newer pack
  was found to be an unfinished change's. That this check finds damage, and that `verify` rebuilds every
  file, are only tested.
- `init` only makes a store in a folder that it found empty, apart from a killed run's temporary files.
- `get` only touches its output once the file has been rebuilt and checked.

**Crashes.** No index, sum or check in this program's own code can crash it, short of 64 PiB of files or
2^56 packs or saves. It can still run out of memory.

## What's checked as it runs
- Each catalog that's read is checked against its seal, and the rules on bases, steps, sizes and
  snapshots.
- Each file that's rebuilt is checked against its SHA-256, so damage gives an error and no bytes.

## What's only tested
- That appended bytes land in the right pack and come back from it, so that `get` succeeds and writes
  out the file, and that no valid command is refused. Random histories are compared with a plain
  model, a store from the first release is read, and test/collection.py runs 200 bottle meshes.
- That a command happens whole or not at all through a kill, a power cut or a failing disk, and that
  two commands at once act as if they took turns. A refused rename changes nothing. A stalled pipe into
  `add` or out of `get` holds up no other command.
- That a file that's edited during `add` or `save` is refused, or stored as bytes that it had.
- That a backup from any moment of a change, copied over the store, costs no later change's pack, and
  that a killed change leaves nothing to clear by hand.
- That a save shares and mends versions, tries a changed file's latest version as its base, and is
  refused when it should be, and what `save`, `log`, `list` and `verify` print. Random days of work are
  compared with a plain model, and `verify`'s advice is followed after a pack is lost.
- That a pack's number leads to the right file, when it's written, read or deleted.
- That `get -o` never writes inside the store, where it could replace a pack or the catalog.
- That each command is handed the names and options that you typed, such as `--replace` and `init`'s
  limits, and that `add` stores a file under the right name.
- That sampling finds the relatives, that differences and trees are small, that repacking under the
  same limits never stores the files in more bytes unless a base is too large for its file, and that the
  report's figures are right. test/parts.py runs 1,000 small parts beside a large model.

## The code
In src/, `sketch` samples files, `differ` and `delta` make and apply differences, and `plan` chooses
the trees. `catalog` holds the rules, `history` the snapshots, and `pack` and `store` the files on disk.
`working` finds and reads the files to store, and `new_folder` makes a folder for a checkout. `changes`,
`snapshots`, `repack` and `report` do the commands that `main` reads.

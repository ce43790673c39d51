# bottles

`bottles` stores many large, similar design files in little space. It's made for a designer who keeps
hundreds of bottle models that differ by a shoulder curve or a cap. It keeps a few of the files whole, and
each of the rest as its difference from a similar file, which is called its *base*. Every file comes back
byte for byte.

Getting a file back takes one *step* for each difference between it and a whole copy. You set the most
steps that any file may take, and a separate limit for your *favorites*.

## A first example
Build the program with `stet build -o tmp/bottles`, and put tmp/bottles on your PATH. Then run these
commands in an empty folder. They make three similar models, store them in the new folder `shelf`, and get
one back.

    $ seq -f 'v 30.0 0.0 %g' 100000 > round.obj
    $ sed '70001,75000s/30.0/28.5/' round.obj > sloped.obj
    $ sed '99001,100000s/30.0/9.25/' sloped.obj > gold-cap.obj
    $ bottles shelf init
    $ bottles shelf add round.obj sloped.obj gold-cap.obj
    $ bottles shelf favorite gold-cap.obj
    $ bottles shelf repack
    The files took 1,787,919 bytes, and now take 1,725,077.
    $ bottles shelf report
    FILE                  SIZE     STORED  STEPS  BYTES READ
    gold-cap.obj *   1,688,895  1,688,895      0   1,688,895
    └─ sloped.obj    1,688,895      6,057      1   1,694,952
       └─ round.obj  1,688,895     30,125      2   1,725,077

    Files:      3, of which 1 whole
    Most steps: 4, or 1 for a favorite (*)
    Full size:  5,066,685 bytes
    On disk:    1,731,806 bytes, with 6,729 for the catalog, seals and old data
    Saved:      3,334,879 bytes (65.8%)
    $ bottles shelf get round.obj -o copy.obj
    $ cmp round.obj copy.obj

The report draws each file below its base. Here the favorite is kept whole, and round.obj takes two steps.

The store's folder has one *catalog*, which lists its files and snapshots, and some *packs*, which hold the
files' bytes. Each pack ends with a checksum, its *seal*, and is never edited.

## Everyday use
Every command begins with the store's folder, as in `bottles shelf verify`.

| Command | What it does |
|-|-|
| `init` | It makes an empty store. `--max-steps` and `--favorite-steps` set its limits, which are otherwise 4 and 1. |
| `add FILE...` | It stores files. `--as NAME` gives a single file another name. |
| `get NAME` | It writes a file to standard output, or with `-o FILE` to that file. |
| `rename OLD NEW` | It gives a file another name, and frees the old one. The bytes and the favorite mark stay. |
| `remove NAME...` | It deletes files, and finds another way to store any that were based on them. |
| `favorite NAME...` | It keeps files close to a whole copy. `unfavorite` undoes that. |
| `repack` | It rearranges all the files into one new pack. It takes `init`'s options, to change the limits. |
| `report` | It shows the space that's saved, and what each file costs to get back. |
| `verify` | It checks every seal, and rebuilds every file. |

`add` measures a file against its nearest relatives and moves nothing else. So run `repack` after many
changes, since it can save several times the space.

`rename` refuses a name that another file has, unless you give `--replace`. That deletes the other file
and its mark in the same change.

The exit code is 1 for a refusal, damage or a failed read or write, 2 for a wrong command line, and 141 if
the output's reader has left.

### Snapshots
A snapshot records every file below a folder, hidden ones too. Here is a day's work on the folder `flask`:

    $ bottles shelf save flask
    Snapshot 1: 3 new, 0 changed, 0 gone, 0 unchanged
    $ bottles shelf save flask --note "wider shoulder"
    Snapshot 2: 1 new, 1 changed, 0 gone, 2 unchanged
    $ bottles shelf log
    1	2027-01-08 09:12	3	
    2	2027-01-08 14:05	4	wider shoulder
    $ bottles shelf list 2
    .views@2
    caps/gold.mtl@1
    caps/round.obj@1
    round.obj@2
    $ bottles shelf checkout 1 morning      # a new folder, as flask was at 09:12 UTC
    $ bottles shelf favorite round.obj@1    # this version will outlast its snapshot
    $ bottles shelf forget 1

A new or changed file becomes the *version* `PATH@N`, unless a snapshot already holds that path with those
bytes. A version is a stored file like any other, but `remove` refuses it while a snapshot holds it.
`forget` deletes the versions that only those snapshots held, except favorites and any that you've renamed
or also given to `add`. The store may be below the folder that you save, and is left out.

### Backups
Back up the store's whole folder, and **restore it into an empty folder**.

## Special cases
**You can rename a version,** and its snapshots go on holding it at the same path. It then counts as a file
that you added, even if you rename it back, so it outlasts them until you remove it. `rename --replace`
won't delete a version that a snapshot holds.

**If `verify` finds damage,** add each damaged file again or remove it, and then repack. If a snapshot is
damaged, save a folder that has those files, or add each again, as in `add round.obj --as round.obj@1`. Or
forget all the damaged snapshots together, and remove the damaged files that are left. Then repack. A
damaged file can be renamed to a free name, but can't replace another file.

**If a file's size or modification time changes while it's read,** `add` and `save` are refused, name the
file and change nothing. Run them again once it's finished. `add` reads a pipe to its end.

**If you copy a backup over a live store,** it brings an older catalog. Then `verify` and every change are
refused, name the newer packs and delete none. Put the latest catalog back, or move those packs away.

**If you move a store while a command runs,** the command finishes in the folder that you moved, so look
for its changes there. Another store that you put in its place isn't touched.

**A file is never based on one that's more than four times its size,** so a small part doesn't cost a read
of a large model. Earlier releases had no such rule. A repack brings their stores under it, even if that
takes more bytes.

## Limits
### What can be lost
- **Don't copy files into the store's folder while a command runs.** That can lose files.
- An edit that changes neither a file's size nor its time isn't noticed while the file is read, so a mix of
  old and new bytes may be stored. That can be an edit within a tick of the disk's clock after the last (a
  few milliseconds, or 2 s on FAT), one that puts the time back, a write through a memory mapping, or a
  single long write that was already under way.
- A backup that's copied over a live store isn't always caught:
  - If the backup caught a change, running or killed, and the only newer packs are that very change's, it
    may count as killed. The next change then deletes them, even if it had finished or was run again.
  - A killed change's pack numbers are used again. If the backup has such a pack, the copying itself
    overwrites the later pack of that name.
  - If there's no newer pack, nothing shows that the catalog is older, and the store goes on from it. It
    then gives out the numbers of the snapshots that came after the backup again.
- A snapshot doesn't keep empty folders, permissions or times. A link, a pipe or a device refuses the save.
- Restricting a store's files doesn't outlast a repack, since each new pack gets the usual permissions. To
  keep a store private, restrict its folder.

### A failing disk
- If the disk gives a read error for a pack, `verify` names no design and `add` can't mend it, until that
  pack is moved out of the store.
- If the disk fails at a change's last sync, the exit code is 1 though the change took effect.

### Space
- Until the next repack, `add`, `remove` and `forget` can take far more space than they need. One `remove`
  took a store from 5.2 MB to 62.6 MB.
- A repack searches for small trees, and may not find the smallest.
- Each snapshot adds about twice the length of its paths to the catalog.

### Time and memory
- On four cores, 300 files of 20 MB (6 GB) took about 30 s to add and 30 s to repack, and ended up in
  134 MB. Getting one back took 0.04 s. Each core holds a few whole files in memory, there 360 MB in all.
- The 30 s for 6 GB doesn't hold for every kind of file: 120 binary STL files of 499 MB in all took 18 s
  to repack.
- A repack of many small versions slows with about the square of their number: 4,000 took 3 s, and 16,000
  took 51 s.
- `save` and `checkout` go a file at a time. 150 files of 20 MB took 22 s and 184 MB of memory to save,
  9 s to save again, and 9 s to check out.
- `add` and `save` give each new file its own pack, and compare it with every stored file's samples. So
  8,000 tiny files took 63 s to save the first time, and 0.6 s after that.
- The limit on a base's size is for each step, so getting a file back in two steps can read one of 16 times
  its size.
- Commands that only read can keep a change waiting for as long as they overlap, until the last has ended.

## What's proved
Stet's compiler proves the rules in this section for every input. The proofs know a file by its size and
its SHA-256, and trust Stet's library to do what it says. They leave two gaps:
- To "keep" a file means that the catalog still lists it, with its size, checksum and favorite mark.
  That its bytes then come back from the disk is only tested, and checked each time that you get it.
- They speak of the catalog that a command loaded, and of what it found when it looked. So they don't
  cover files that are copied into the store's folder while a command runs.

**Differences**
- Applying a difference to its base gives back exactly the file that it was made from.
- If a file is its base with one stretch inserted, deleted or replaced, its difference takes at most
  the new bytes plus 100. Finding that base among the stored files is only tested.
- What a command writes to a pack for a file is that file, or a difference that rebuilds it. The catalog
  records the right base, and where those bytes were written.
- Every file leads through its bases to a whole copy, within the steps that it's allowed. So deleting
  a file never strands another.
- Every stored difference is smaller than its file.
- Every difference that this release writes has a base of at most four times its file's size.

**Files.** Every command keeps every file and both limits on steps, and adds no file, except that:
- `add` stores what it read from each file that you named, and `save` stores its new versions. That
  they add nothing else is only tested.
- `remove` deletes just the files that you named.
- `rename` moves a file and its mark to the new name. It only deletes another file with `--replace`,
  and only once the file that takes its name has been rebuilt and checked.
- `favorite` and `unfavorite` change just the marks of the files that you named.
- `forget` only deletes a file that a save made, that you've never given to `add` or renamed with this
  release, that isn't a favorite and that no remaining snapshot holds. That it deletes all of those is
  only tested.
- `repack` sets the limits that you asked for.

**Snapshots**
- Every snapshot keeps the same contents at the same paths until you forget it, even if you rename its
  versions. `forget` deletes just the snapshots that you named.
- `save` adds one snapshot, under a number that this catalog has never used. It has just the files that
  were found in the folder, with the bytes that were read. Finding them all is only tested.
- `checkout` writes just the snapshot's paths, each with its saved bytes, and only gives the folder its
  name once all are written. Writing each file, and keeping it inside the folder, are only tested.

**The disk**
- A command opens one folder to change, and writes and deletes only through that, apart from making
  `init`'s folder and the output that you name for `get` or `checkout`. That this leaves alone a store
  that's moved into place is only tested, by moving one in between the file operations of each command.
- A change only succeeds if no pack failed to be written, and the new catalog was synced and put in
  place. That catalog reads back as it was saved, and records the seal of each new pack.
- A new pack is only written after its name was found to be free.
- A change only deletes a pack in these three cases:
  - It has just saved a catalog that doesn't use the pack.
  - The pack is older than the catalog and unused, and the store has passed `verify`'s check.
  - The pack is newer than the catalog, and every newer pack has the seal that an unfinished change
    noted for it. Keeping those notes, and clearing that change's temporary files, are only tested.
- A change deletes no pack if it finds a sound one whose seal isn't the one that the catalog records,
  as with another store's catalog. Reading the seals is only tested.
- `verify` only succeeds if every pack in use has passed the check of its seal, and any unused newer pack
  was found to be an unfinished change's. That this check finds damage, and that `verify` rebuilds every
  file, are only tested.
- `init` only makes a store in a folder that it found empty, apart from a killed run's temporary files.
- `get` only touches its output once the file has been rebuilt and checked.

**Crashes.** No index, sum or check in this program's own code can crash it, short of 64 PiB of files or
2^56 packs or saves. It can still run out of memory.

## What's checked as it runs
- Each catalog that's read is checked against its seal, and the rules on bases, steps, sizes and
  snapshots.
- Each file that's rebuilt is checked against its SHA-256, so damage gives an error and no bytes.

## What's only tested
The tests show each of these on many inputs, but nothing proves them.
- The bytes that are written land in the right pack and come back from it, so `get` succeeds and writes
  out the file, and no valid command is refused. Random histories are compared with a plain model, a
  store from the first release is read, and test/collection.py runs 200 bottle meshes.
- A command happens whole or not at all through a kill, a power cut or a failing disk, and two commands
  at once act as if they took turns. A refused rename changes nothing. A stalled pipe into `add` or out
  of `get` holds up no other command.
- A file that's edited during `add` or `save` is refused, or is stored as bytes that it had.
- A backup from any moment of a change, copied over the store, costs no later change's pack. A killed
  change leaves nothing to clear by hand.
- A save shares and mends versions, tries a changed file's latest version as its base, and is refused
  when it should be. `save`, `log`, `list` and `verify` print the right things. Random days of work are
  compared with a plain model, and `verify`'s advice is followed after a pack is lost.
- A pack's number leads to the right file when it's written, read or deleted.
- `get -o` never writes inside its own store, where it could replace a pack or the catalog.
- Each command is handed the names and options that you typed, such as `--replace` and `init`'s limits,
  and `add` stores a file under the right name.
- Sampling finds a file's relatives, the differences and trees are small, and the report's figures are
  right. Repacking under the same limits never stores the files in more bytes, unless a base is too large
  for its file. test/parts.py runs 1,000 small parts beside a large model.

## The code
The program is written in Stet. `stet prove` proves its claims, and `stet test --scripts` runs its tests.
NOTES.md has the rules that it has to keep. The code is in src/:

| Where | What it does |
|-|-|
| `main` and main/ | These read the command line, run each command, and say which code may write what. |
| `changes`, `snapshots`, `repack`, `report` | These do the commands' work. |
| `bases`, `plan` | The first chooses one file's base, and the second chooses all the trees for a repack. |
| `sketch`, `differ`, `delta` | These sample files, make differences and apply them. |
| `catalog`, `history` | These list the files and the snapshots, and hold the rules on them. |
| `store` and store/, `pack` | These keep the store on disk. Start at store/transaction.stet to see how a change is saved. |
| `working`, `new_folder` | The first finds and reads the files to store, and the second makes a checkout's folder. |
| `problem` | This words each refusal. |

A module's own tests are beside it. Those in src/commands/ run the whole program on a simulated machine,
with a file for each subject. The scripts in test/ run the built program on real files, and test/readme.py
runs this page's first example.

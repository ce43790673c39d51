# Reviews

## 2027-01-08, of 5c02009
I found three bugs, and none in the rules for renaming.

**What I tried,** all on the built program. Apart from what's below, it gave the right answers.
- 200 random histories of 70 commands against a model of my own, with renames, snapshots, new limits,
  and packs that were lost, cut or had a bit flipped, and then mended.
- 300 kills during `rename --replace` of a base, and four renames racing for one name.
- Odd names (dashes, line breaks, not UTF-8, `a@1` beside `a`), folders 1,500 deep, and a store inside
  a saved folder, whether its own or another.
- Links to and from the store, `get -o` aimed at it in seven ways, `get` piped into `add`, closed
  streams, writes that fail part way, a cut catalog, and files replaced or deleted during a save.
- Two files of 4.4 GB, a folder of 16,000 files, and the limits that README.md gives for backups.

### Bug 1: replacing the store's folder during a change silently deletes the new store's designs
Here a newer copy of the store, from a laptop, is moved into place while a save is running:

    mkdir w; for i in 1 2 3 4 5; do head -c 200M /dev/urandom > w/$i; done
    echo 'new design' > new.obj
    bottles shelf init; bottles shelf save w
    cp -a shelf laptop; bottles laptop add new.obj
    bottles shelf save w & sleep 0.2; mv shelf shelf.old; mv laptop shelf; wait
    bottles shelf get new.obj

**Right:** `get` prints `new design`. The save may finish in the folder that it began in, or be refused.
Nobody removed that file, and a pack "is only deleted once no file needs it" (NOTES.md, rules 1 and 6).

**Seen,** three times of three: the save prints `Snapshot 2: …` and exits with 0. Then `get` says
`"new.obj" isn't in the store`. Its pack, 000006.pack, has been deleted, the laptop's catalog is
overwritten, and neither folder has the design. `verify` says "Every pack and file is intact."
The move can come at any time in the save, which took 3 s here.

Moving an unrelated store into place during a `rename`, whose syncs I slowed with strace, likewise
overwrote that store's catalog, with exit code 0. None of its files could be got back.

### Bug 2: small unrelated files beside a large one take minutes to save and check out
These are binary STL files with the usual header of 80 zero bytes, and unrelated contents, 205 MB in all:

    import os, random, struct
    r = random.Random(1); os.makedirs("w/parts")
    def stl(path, n): open(path, "wb").write(bytes(80) + struct.pack("<I", n) + r.randbytes(50 * n))
    stl("w/bottle.stl", 4_000_000)
    for i in range(1000): stl(f"w/parts/{i:03}.stl", 100)

**Right:** seconds, as when the large file is named `zbottle.stl`, which takes the same space.

**Seen,** in a new store each time:

| Command | With `bottle.stl` | With `zbottle.stl` |
|-|-|-|
| `save w` | 178 s | 3.3 s |
| `save w` again, unchanged | 68 s | 0.7 s |
| `checkout 1 out` | 64 s | 0.7 s |
| `verify` | 20 s | 0.6 s |
| `repack` | 166 s | 2.0 s |

The bytes are right. But `report` shows that getting any 5 KB part reads 200 MB, to save about 75 bytes,
and a repack leaves it so. Other commands have to wait for each save and repack.

### Bug 3: a file that the disk can't read isn't named by verify, and can't be mended
I had no failing disk, so strace gave a bad sector's error to the reads of a pack:

    seq 1 20000 > x; seq 1 20001 > y; seq 1 20002 > z
    bottles shelf init; bottles shelf add x y
    bad() { strace -f -qq -o /dev/null -P "$PWD/shelf/000001.pack" -e trace=preadv2 \
      -e inject=preadv2:error=EIO bottles shelf "$@"; }
    bad verify; bad add x; bad add z

**Right:** `verify` names x and y as damaged, `add x` mends x, and z is stored. NOTES.md says "Adding a
damaged file again mends it. A damaged file is never chosen as a base", and those work for a flipped bit.

**Seen:** each exits with 1, and says only `"shelf/000001.pack": the system reported an error`. It's the
same if the pack's seal can still be read. No wrong bytes come back, but a sound copy can't be put in.

### For the owner to decide
README.md or NOTES.md names each of these gaps. I tried them, and each could hurt.
1. **`rename --replace` destroys a sound file for a damaged one.** With a byte changed in c's pack,
   `rename c a --replace` prints nothing, exits with 0 and deletes a's pack. `get a` then says that it's
   damaged, so both designs are gone. The old way, by `get` and `add`, stopped at the damage.
2. **`forget` can delete the client's choice.** Add `final` and make it a favorite, save a folder with
   `draft`, then `rename draft@1 final --replace` and `forget 1`. `final` is gone, with no message. The old
   way kept it. This is NOTES.md's second question, and I'd keep the file.
3. **A backup that's copied over the store can lose later work, and `verify` passes.**
   - If it was taken during `add u`, which then finished, the next change deletes u's pack.
   - If it holds a killed change's pack, it overwrites the later design that took that number.
   - A later `rename` or `favorite` that wrote no pack is undone.
4. **One changed byte in the catalog loses every file,** unless there's a backup, since it has no spare.
5. **The first save of many files is slow.** 16,000 files of about 1 KB took 187 s, and 1 s after that.

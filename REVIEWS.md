# Reviews
Bugs 1, 2 and 4 have since been mended, as have the first review's first two points for the owner.

## 2027-01-08, of 5c02009
I found three bugs, and none in the rules for renaming.

**What I tried,** all on the built program. Apart from what's below, it gave the right answers.
- 200 random histories of 70 commands against a model of my own, with renames, snapshots, new limits,
  and packs that were lost, cut or had a bit flipped, and then mended.
- 300 kills during `rename --replace` of a base, and four renames racing for one name.
- Odd names (dashes, line breaks, not UTF-8, `a@1` beside `a`), folders 1,500 deep, and a store inside
  a saved folder, whether its own or another.
- Links to and from the store, `get -o` aimed at it in seven ways, `get` piped into `add`, closed
  streams, writes that fail part way, a cut catalog, and files replaced or deleted during a save.
- Two files of 4.4 GB, a folder of 16,000 files, and the limits that README.md gives for backups.

### Bug 1: replacing the store's folder during a change silently deletes the new store's designs
Here a newer copy of the store, from a laptop, is moved into place while a save is running:

    mkdir w; for i in 1 2 3 4 5; do head -c 200M /dev/urandom > w/$i; done
    echo 'new design' > new.obj
    bottles shelf init; bottles shelf save w
    cp -a shelf laptop; bottles laptop add new.obj
    bottles shelf save w & sleep 0.2; mv shelf shelf.old; mv laptop shelf; wait
    bottles shelf get new.obj

**Right:** `get` prints `new design`. The save may finish in the folder that it began in, or be refused.
Nobody removed that file, and a pack "is only deleted once no file needs it" (NOTES.md, rules 1 and 6).

**Seen,** three times of three: the save prints `Snapshot 2: …` and exits with 0. Then `get` says
`"new.obj" isn't in the store`. Its pack, 000006.pack, has been deleted, the laptop's catalog is
overwritten, and neither folder has the design. `verify` says "Every pack and file is intact."
The move can come at any time in the save, which took 3 s here.

Moving an unrelated store into place during a `rename`, whose syncs I slowed with strace, likewise
overwrote that store's catalog, with exit code 0. None of its files could be got back.

### Bug 2: small unrelated files beside a large one take minutes to save and check out
These are binary STL files with the usual header of 80 zero bytes, and unrelated contents, 205 MB in all:

    import os, random, struct
    r = random.Random(1); os.makedirs("w/parts")
    def stl(path, n): open(path, "wb").write(bytes(80) + struct.pack("<I", n) + r.randbytes(50 * n))
    stl("w/bottle.stl", 4_000_000)
    for i in range(1000): stl(f"w/parts/{i:03}.stl", 100)

**Right:** seconds, as when the large file is named `zbottle.stl`, which takes the same space.

**Seen,** in a new store each time:

| Command | With `bottle.stl` | With `zbottle.stl` |
|-|-|-|
| `save w` | 178 s | 3.3 s |
| `save w` again, unchanged | 68 s | 0.7 s |
| `checkout 1 out` | 64 s | 0.7 s |
| `verify` | 20 s | 0.6 s |
| `repack` | 166 s | 2.0 s |

The bytes are right. But `report` shows that getting any 5 KB part reads 200 MB, to save about 75 bytes,
and a repack leaves it so. Other commands have to wait for each save and repack.

### Bug 3: a file that the disk can't read isn't named by verify, and can't be mended
I had no failing disk, so strace gave a bad sector's error to the reads of a pack:

    seq 1 20000 > x; seq 1 20001 > y; seq 1 20002 > z
    bottles shelf init; bottles shelf add x y
    bad() { strace -f -qq -o /dev/null -P "$PWD/shelf/000001.pack" -e trace=preadv2 \
      -e inject=preadv2:error=EIO bottles shelf "$@"; }
    bad verify; bad add x; bad add z

**Right:** `verify` names x and y as damaged, `add x` mends x, and z is stored. NOTES.md says "Adding a
damaged file again mends it. A damaged file is never chosen as a base", and those work for a flipped bit.

**Seen:** each exits with 1, and says only `"shelf/000001.pack": the system reported an error`. It's the
same if the pack's seal can still be read. No wrong bytes come back, but a sound copy can't be put in.

### For the owner to decide
README.md or NOTES.md names each of these gaps. I tried them, and each could hurt.
1. **`rename --replace` destroys a sound file for a damaged one.** With a byte changed in c's pack,
   `rename c a --replace` prints nothing, exits with 0 and deletes a's pack. `get a` then says that it's
   damaged, so both designs are gone. The old way, by `get` and `add`, stopped at the damage.
2. **`forget` can delete the client's choice.** Add `final` and make it a favorite, save a folder with
   `draft`, then `rename draft@1 final --replace` and `forget 1`. `final` is gone, with no message. The old
   way kept it. This is NOTES.md's second question, and I'd keep the file.
3. **A backup that's copied over the store can lose later work, and `verify` passes.**
   - If it was taken during `add u`, which then finished, the next change deletes u's pack.
   - If it holds a killed change's pack, it overwrites the later design that took that number.
   - A later `rename` or `favorite` that wrote no pack is undone.
4. **One changed byte in the catalog loses every file,** unless there's a backup, since it has no spare.
5. **The first save of many files is slow.** 16,000 files of about 1 KB took 187 s, and 1 s after that.

## 2027-01-08, of 667c254
I looked where the review above didn't, and found three more bugs. The code hasn't changed since then.

**What I tried,** all on the built program. Apart from what's below, it gave the right answers.
- Files rewritten in place, cut or grown while `save` and `add` read them, and a pipe that's quiet for 75 s.
- A disk error, and then Ctrl-C, at each file call of `save`, `forget`, `repack`, `rename`, `checkout` and
  `get -o`: about 3,400 runs. Each left the old state or the new, and the next change worked.
- Several families of designs in one store, months of daily saves, and step limits from 0 to 2^56 - 1.
- Racing checkouts, links and leftovers at a checkout's target, a group's shared folder, 32 open files
  at most, names of 255 bytes, `.git` folders, and odd spellings of paths and snapshot numbers.
- A backup made of hard links, swapped packs, and stray files in the store. A pack or a catalog that's a
  link out of the store is refused, and so is a store named as `shelf/.`, with a baffling message.

### Bug 4: a file that grows while it's read is stored as a mix of old and new, with no warning
Here triangles are added to a binary STL file during a save:

    import os, struct, subprocess, time
    n = 8_000_000; os.mkdir("w"); f = open("w/a.stl", "wb", buffering=0)
    f.write(bytes(80) + struct.pack("<I", n) + os.urandom(50 * n))
    save = subprocess.Popen("bottles shelf init; bottles shelf save w", shell=True)
    time.sleep(0.1)
    f.seek(80); f.write(struct.pack("<I", n + 1000))   # first the count,
    f.seek(0, 2); f.write(os.urandom(50 * 1000))       # and then the new triangles
    save.wait()

**Right:** `checkout 1 out` gives bytes that the file had at some moment, or the save is refused. NOTES.md
says that "a file that's edited meanwhile is saved as it was at its turn". An edit that keeps the file's
size does come out right.

**Seen,** five times of five: the save succeeds, and `verify` passes. But `out/a.stl` has the old count,
8,000,000, and all 8,001,000 triangles. The file never held those bytes. `add` mixes them in the same way.
The edit has to come while that file is being read, so large files are most at risk.

### Bug 5: removing one file makes the store twelve times as large
These are six designs with the same list of faces, and 100 variants of each that differ by a vertex:

    import os, random
    r = random.Random(1); os.mkdir("w")
    vertex = lambda: f"v {r.random():.6f} {r.random():.6f} {r.random():.6f}\n"
    faces = [f"f {i} {i + 1} {i + 2}\n" for i in range(1, 19999)]
    for design in "abcdef":
        mesh = [vertex() for _ in range(20000)] + faces
        for n in range(100):
            variant = mesh[:]
            if n: variant[r.randrange(20000)] = vertex()
            open(f"w/{design}{n:02}.obj", "w").write("".join(variant))

    bottles shelf init; bottles shelf add w/*; bottles shelf repack; bottles shelf remove c00.obj

**Right:** the store grows by about one file, as it does when `a00.obj` or `d42.obj` is removed in its
place (from 5.2 MB to 5.8 MB). The 99 variants that are left differ from one another by two lines. No
written rule bounds this, but nobody would expect a deletion from a freshly packed store to cost so much.

**Seen:** it grows from 5.2 MB to 62.6 MB, with no message. `report` shows each of the 99 stored in about
580,000 bytes, against another design. `rename a50.obj c00.obj --replace` does the same. The bytes are
right, and another repack wins the space back.

### Bug 6: repacking 80 days of small files takes minutes
Here 400 parts of 4 KB each change a little every day, which makes 130 MB of versions:

    import os, random
    r = random.Random(1); os.mkdir("w"); os.system("bottles shelf init")
    vertex = lambda: f"v {r.random():.6f} {r.random():.6f} {r.random():.6f}\n"
    parts = [[vertex() for _ in range(140)] for _ in range(400)]
    for day in range(80):
        for i, part in enumerate(parts):
            part[r.randrange(140)] = vertex(); open(f"w/{i}.obj", "w").write("".join(part))
        os.system("bottles shelf save w")

**Right:** `repack` takes seconds. README.md gives 30 s for 6 GB, and only warns that `add` and `save` slow
down with many files. Here a save takes 1.5 s on average.

**Seen:** twice the days take four to six times as long, mostly on one core. A second repack straight
afterward is nearly as slow, and even `get` has to wait for it.

| Days | Versions | `verify` | `repack` |
|-|-|-|-|
| 10 | 4,000 | 0.1 s | 2.6 s |
| 20 | 8,000 | 0.2 s | 9.8 s |
| 40 | 16,000 | 0.6 s | 37 s |
| 80 | 32,000 | 1.2 s | 231 s |

### For the owner to decide
README.md or NOTES.md allows each of these. I tried them, and each could hurt.
1. **Until a repack, a design's variants may hardly be shared.** Bug 5's `add` takes 113 MB, where 5.2 MB
   would do. Unrelated designs are stacked on one another, and one that lands on the last allowed step
   can't be a base for its own variants. Likewise, 30 daily saves of 12 meshes, with one line changed in
   each, took 52 MB and not 8.4 MB. After a repack, forgetting them oldest first took that up to 24 MB.
2. **Readers can keep a change out for as long as they overlap.** With four loops of `get` running for
   30 s, an `add` of 44 KB waited until they ended.
3. **A file that's being exported is saved as far as it has got.** One that had just been cut to nothing,
   to be written again, was saved as an empty file, with no warning.
4. **Exit code 1 doesn't always mean that nothing changed.** If the disk fails at the last sync, `rename`,
   `save` and `forget` have taken effect, but say only `"shelf/catalog.draft-5": the system reported an
   error`.

import system { FakeDisk }

with Fs, Disk, FileInfo, FileControl = FakeDisk.new()

fn folder() -> io.Folder { io.Folder.open_or_create("store") }

fn write_parts(parts: [List<u8>]) -> List<Extent> {
  var extents = List<Extent>()
  write(
    folder(),
    7,
    _ => {},
    (edit writer) => for part in parts { extents.push(writer.append(part)) },
  )
  extents
}

test "each part reads back from a sealed pack" (parts: List<List<u8>>) {
  for index, extent in write_parts(parts) { expect read(folder(), extent) == parts[index] }
  expect is_intact(folder(), 7)
}

test "changing any byte, or cutting the pack there, breaks its seal" {
  _ = write_parts([[1, 2, 3]])
  var contents = io.read("store/000007.pack")
  at = each(0..contents.size)
  if each(true, false) { contents[at] ^= 1 } else { contents.truncate(at) }
  io.save("store/000007.pack", contents)
  expect not is_intact(folder(), 7)
}

test "a sealed pack can't be written over" {
  extent = write_parts([[1, 2, 3]])[0]
  expect write_parts([[4, 5, 6]]) fails io.Error { reason: :exists, .. }
  expect read(folder(), extent) == [1, 2, 3]
}

test "a pack whose filling fails leaves nothing behind" {
  expect write(
    folder(),
    7,
    _ => {},
    (edit writer) => {
      _ = writer.append("a cap")
      fail io.error("round.obj", :missing)
    },
  ) fails io.Error { reason: :missing, .. }

  expect io.list_names("store").is_empty()
}

test "nothing is read from past a pack's end, or from one that's gone" {
  extent = write_parts([[1, 2, 3]])[0]
  expect read(folder(), Extent { ..extent, size: 1 << 50 }) is none
  remove(folder(), 7)
  expect read(folder(), extent) is none and not is_intact(folder(), 7)
}

test "other files aren't taken for packs" {
  _ = write_parts([])
  for name in ["8.pack", "0000008.pack", "notes.pack", "000008.pack.bak", ".pack"] {
    io.save("store/{name}", "")
  }

  expect list(folder()) == [7]
}

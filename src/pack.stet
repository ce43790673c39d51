// Sealed packs. A pack is a header, then whole copies and differences end to end, and last its
// seal, which is the SHA-256 of all that. It appears whole or not at all, and is never edited.
import io
import sha256 { Sha256 }
import ./catalog { Digest, Extent }

const header = "bottles pack 1\n"
pub const seal_size = 32

pub fn file_name(number: Size) -> Text { "{number.zero_pad(6)}.pack" }

// Returns none for any name that `file_name` doesn't give.
fn number_of(name: Str) -> Size? {
  digits = try name.strip_suffix(".pack")
  number = try Size.of(try digits.parse_digits(10))
  if file_name(number) == name { number } else { none }
}

// A pack has this name before it takes its own, and again if its change is undone.
fn staged_name(number: Size) -> Text { "{file_name(number)}.staged" }

// A pack that's being written.
pub unique type Writer { number: Size, file: io.File, seal: Sha256 }

// Writes a new pack from what `fill` appends. It stays staged until `record` has taken its seal.
// Its bytes are synced, but its name only lasts once the folder is.
pub fn write<E>(
  folder: io.Folder,
  number: Size,
  record: fn([u8]) fails io.Error,
  fill: fn(edit Writer) fails E | io.Error,
) {
  staged = staged_name(number)
  var writer = Writer {
    number,
    file: folder.create_new(staged, replacing: none),
    seal: Sha256.new(),
  }

  seal = {
    _ = writer.append(header)
    fill(edit writer)
    writer.finish()
  } catch e {
    remove_staged(folder, number) catch _ {}  // The next change tries again.
    fail e
  }

  folder.sync()  // No seal may survive a power cut that its pack doesn't.
  record(seal)
  rename(folder, staged, file_name(number))
}

// Makes a pack a staged one again.
pub fn withdraw(folder: io.Folder, number: Size) {
  rename(folder, file_name(number), staged_name(number))
}

// `rename_new` won't do, since on some disks a kill can leave both names.
fn rename(folder: io.Folder, from: Str, to: Str) {
  claim before io.Folder.rename(_, _, target) { last io.Folder.exists(_, target) returned false }

  if folder.exists(to) { fail folder.error(to, :exists) }
  folder.rename(from, to, durable: false)
}

// Returns where the bytes went.
pub fn Writer.append(edit self, payload: [u8]) -> Extent {
  claim io.File.write_at.calls.size <= 1
  claim if succeeds {
    io.File.size returned result.offset
      and io.File.write_at(_, result.offset, payload) returned _
      and result.pack == @number
      and result.size == payload.size
  }

  extent = Extent { pack: @number, offset: @file.size(), size: payload.size }
  @file.write_at(extent.offset, payload)
  @seal.add(payload)
  extent
}

// Ends the pack with its seal, and returns that.
fn Writer.finish(self) -> Digest {
  claim if succeeds { io.File.sync returned _ }

  seal = @seal.digest()
  @file.add(seal)
  @file.sync()
  seal
}

// Returns none if the pack is missing or too short.
pub fn read(folder: io.Folder, extent: Extent) -> List<u8>? {
  file = try open(folder, extent.pack)
  if extent.offset + extent.size > file.size() { return none }
  file.read_exact(extent.offset, extent.size)
}

// Whether a pack is there, and is long enough for this extent and a seal.
pub fn reaches(folder: io.Folder, extent: Extent) -> Bool {
  size(folder, extent.pack) is some(found) and extent.offset + extent.size + seal_size <= found
}

// Whether a pack is there, and is just as it was written.
pub fn is_intact(folder: io.Folder, number: Size) -> Bool {
  file = open(folder, number) else return false
  sealed_size = Size.of(file.size() - seal_size) else return false
  var seal = Sha256.new()
  file.read_with(max_bytes: sealed_size, piece => seal.add(piece))
  file.read_exact(sealed_size, seal_size) is some(saved) and saved == seal.digest()
}

// Returns the seal that a pack ends with, unchecked, or none if it's missing or too short.
pub fn read_seal(folder: io.Folder, number: Size) -> List<u8>? {
  file = try open(folder, number)
  file.read_exact(try Size.of(file.size() - seal_size), seal_size)
}

fn open(folder: io.Folder, number: Size) -> io.File? {
  folder.open(file_name(number)) catch io.Error { reason: :missing, .. } { return none }
}

// Returns the numbers of the packs in a folder.
pub fn list(folder: io.Folder) -> List<Size> {
  folder.list_names().filter_map(name => number_of(name))
}

pub fn list_staged(folder: io.Folder) -> List<Size> {
  folder.list_names().filter_map(name => number_of(try name.strip_suffix(".staged")))
}

pub fn remove_staged(folder: io.Folder, number: Size) {
  folder.remove(staged_name(number), durable: false)
}

// The removal isn't synced. If a power cut brings the pack back, the next change removes it again.
pub fn remove(folder: io.Folder, number: Size) { folder.remove(file_name(number), durable: false) }

// Returns none if the pack is missing.
pub fn size(folder: io.Folder, number: Size) -> Size? { (try open(folder, number)).size() }

// Sealed packs. A pack is a header, then whole copies and differences end to end, and last its
// seal, which is the SHA-256 of all that. It appears whole or not at all, and is never edited.
import file_changes
import io
import sha256 { Sha256 }
import ./catalog { Extent }

const header = "bottles pack 1\n"
const seal_size = 32

pub fn file_name(number: Size) -> Text { "{number.zero_pad(6)}.pack" }

// Returns none for any name that `file_name` doesn't give.
fn number_of(name: Str) -> Size? {
  digits = try name.strip_suffix(".pack")
  number = try Size.of(try digits.parse_digits(10))
  if file_name(number) == name { number } else { none }
}

fn path(folder: Path, number: Size) -> Path { "{folder}/{file_name(number)}" }

// A pack has this name before it takes its own, and again if its change is undone.
fn staged_path(folder: Path, number: Size) -> Path { "{folder}/{file_name(number)}.staged" }

// A pack that's being written.
pub unique type Writer { number: Size, out: file_changes.Writer, seal: Sha256 }

// Writes a new pack from what `fill` appends. It stays staged until `record` has taken its seal.
// Its bytes are synced, but its name only lasts once the folder is.
pub fn write<E>(
  folder: Path,
  number: Size,
  record: fn([u8]) fails io.Error,
  fill: fn(edit Writer) fails E | io.Error,
) {
  staged = staged_path(folder, number)
  if io.exists(staged) { fail io.error(staged, :exists) }
  var seal = [u8(0); seal_size]
  file_changes.save_by_writer(staged, (edit out) => {
    var writer = Writer { number, out: out.take(), seal: Sha256.new() }
    _ = writer.append(header)
    fill(edit writer)
    seal = writer.seal.digest()
    writer.out.add(seal)
    out = writer.out.take()
  })

  record(seal)
  rename(staged, path(folder, number))
}

// Makes a pack a staged one again.
pub fn withdraw(folder: Path, number: Size) {
  rename(path(folder, number), staged_path(folder, number))
}

// `io.rename_new` won't do, since on some disks a kill can leave both names.
fn rename(from: Path, to: Path) {
  claim before io.rename(_, target, _) { last io.exists(target) returned false }

  if io.exists(to) { fail io.error(to, :exists) }
  io.rename(from, to, durable: false)
}

// Returns where the bytes went.
pub fn Writer.append(edit self, payload: [u8]) -> Extent {
  claim file_changes.Writer.add.calls.size <= 1
  claim if succeeds {
    file_changes.Writer.add(_, payload) returned _
      and result == Extent { pack: @number, offset: old @out.position(), size: payload.size }
  }

  extent = Extent { pack: @number, offset: @out.position(), size: payload.size }
  @out.add(payload)
  @seal.add(payload)
  extent
}

// Returns none if the pack is missing or too short.
pub fn read(folder: Path, extent: Extent) -> List<u8>? {
  file = try open(folder, extent.pack)
  if extent.offset + extent.size > file.size() { return none }
  file.read_exact(extent.offset, extent.size)
}

// Whether a pack is there, and is long enough for this extent and a seal.
pub fn reaches(folder: Path, extent: Extent) -> Bool {
  size(folder, extent.pack) is some(found) and extent.offset + extent.size + seal_size <= found
}

// Whether a pack is there, and is just as it was written.
pub fn is_intact(folder: Path, number: Size) -> Bool {
  file = open(folder, number) else return false
  sealed_size = Size.of(file.size() - seal_size) else return false
  var seal = Sha256.new()
  file.read_with(max_bytes: sealed_size, piece => seal.add(piece))
  file.read_exact(sealed_size, seal_size) is some(saved) and saved == seal.digest()
}

// Returns the seal that a pack ends with, unchecked, or none if it's missing or too short.
pub fn read_seal(folder: Path, number: Size) -> List<u8>? {
  file = try open(folder, number)
  file.read_exact(try Size.of(file.size() - seal_size), seal_size)
}

fn open(folder: Path, number: Size) -> io.File? {
  io.open(path(folder, number)) catch io.Error { reason: :missing, .. } { return none }
}

// Returns the numbers of the packs in a folder.
pub fn list(folder: Path) -> List<Size> {
  io.list_names(folder).filter_map(name => number_of(name))
}

pub fn list_staged(folder: Path) -> List<Size> {
  io.list_names(folder).filter_map(name => number_of(try name.strip_suffix(".staged")))
}

pub fn remove_staged(folder: Path, number: Size) {
  io.remove(staged_path(folder, number), durable: false)
}

// The removal isn't synced. If a power cut brings the pack back, the next change removes it again.
pub fn remove(folder: Path, number: Size) { io.remove(path(folder, number), durable: false) }

// Returns none if the pack is missing.
pub fn size(folder: Path, number: Size) -> Size? { (try open(folder, number)).size() }

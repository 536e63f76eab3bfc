// The file that holds the save. One game uses it at a time, and it's only ever replaced whole.
import file_details
import io
import system { Disk }
import ./save { Save, Unusable }

// Another game has the save open.
pub data InUse {}

pub type SaveFile {
  pub readonly path: Path,
  pub readonly saved: Save,                // what was read, or else the last save that worked
  pub readonly failure: io.Error? = none,  // why the last save failed, if it did
  real_path: Path?,                        // from the root, with no links
  lock: io.Lock?,
  // The headers that the file may have if nothing else has replaced it. There can be several,
  // because a save that fails may still have taken its place.
  headers: List<List<u8>>,
}

pub fn open(path: Path) -> SaveFile {
  // It's read before the lock too, so that no lock file is left beside someone else's file.
  _ = read_save(path)
  lock = try_lock(path) catch io.Error(_) { fail InUse {} }
  var file = SaveFile { path, saved: Save {}, real_path: real_path_of(path), lock, headers: [] }
  if read_save(path) is some((saved, header)) { (file.saved, file.headers) = (saved, [header]) }
  file
}

// Returns the save and its header, or none if there's no file yet.
fn read_save(path: Path) -> (Save, List<u8>)? {
  stat = try io.stat(path)
  if stat.kind is not :file { fail Unusable.foreign }
  contents = io.read(path)
  (save.decode(contents), header_of(contents))
}

fn header_of(contents: [u8]) -> List<u8> { copy contents.first_items(save.header_size) }

// Where the path leads, if it's a link.
fn target_of(path: Path) -> Path {
  if Disk.save_target(path) is :other(linked) { system.any_path(linked) } else { path }
}

// It's none if the save's folder isn't there.
fn real_path_of(path: Path) -> Path? {
  target = target_of(path)
  :ok(folder) = Disk.real_path(target.parent() else ".") else return none
  system.any_path("{folder}/{try target.name()}")
}

// Each save is a new file, so the lock is one beside it.
fn lock_path(path: Path) -> Path { "{target_of(path)}.lock" }

// Makes the folder if it's missing. Fails only if another game has the lock. It's none if there
// can't be one, as on a read-only disk.
fn try_lock(path: Path) -> io.Lock? {
  beside = lock_path(path)
  {
    if beside.parent() is some(folder) and not io.exists(folder) { io.make_folders(folder) }
    io.lock(beside, 0s)
  } catch e {
    if e.reason is :busy { fail e }
    none
  }
}

// Saves this, unless it's there already. `failure` then says how that went.
pub fn SaveFile.write(edit self, saved: Save) {
  {
    if @failure is none and saved == @saved and not @is_disturbed() { return }
    @replace_with(save.encode(saved))
  } catch e {
    @failure = e
    return
  }

  (@saved, @failure) = (saved, none)
}

// Whether the file that this game last read or wrote, or its lock, has been removed or replaced.
fn SaveFile.is_disturbed(self) -> Bool {
  if @headers.is_empty() { return false }
  @has_lost_lock() or io.stat(@path)?.kind != :file or not @headers.has(header_of(io.read(@path)))
}

// A lock keeps nobody out once its file has been removed or moved.
fn SaveFile.has_lost_lock(self) -> Bool {
  lock = @lock else return false
  held = file_details.metadata_of(lock.file)
  named = io.stat(lock_path(@path)) else return true
  (named.device, named.inode) != (held.device, held.inode)
}

fn SaveFile.replace_with(edit self, contents: [u8]) {
  if @has_lost_lock() {
    @lock = none

    // A removed folder can't be made again through a link to it, or as the working folder.
    if @real_path is some(real) and real.parent() is some(folder) and not io.exists(folder) {
      @path = real
    }
  }

  if @lock is none { @lock = try_lock(@path) }
  @headers.push(header_of(contents))
  io.update(@path, found => {
    // If the lock was missing or removed, another game may have saved bests that aren't known here.
    if found is some(theirs) and not @headers.has(header_of(theirs)) {
      fail io.error(@path, :changed)
    }

    copy contents
  })

  @headers = [header_of(contents)]
}

// The file that holds the save. One game uses it at a time, and it's only ever replaced whole.
import file_details
import io
import system { Disk }
import ./save { Save, Unusable }

// Another game has the save open.
pub data InUse {}

pub type SaveFile {
  pub readonly path: Path,
  pub readonly saved: Save = Save {},      // what was read, or else the last save that worked
  pub readonly failure: io.Error? = none,  // why the last save failed, if it did
  real_path: Path? = none,                 // from the root, with no links
  lock: io.Lock? = none,
  // The headers that the file may have if nothing else has replaced it. There can be several,
  // because a save that fails may still have taken its place.
  headers: List<List<u8>> = [],
}

pub fn open(path: Path) -> SaveFile {
  // It's read before the lock too, so that no lock file is left beside someone else's file.
  _ = read_save(path)
  var file = SaveFile { path }
  file.make_folder_and_lock() catch io.Error { reason: :busy, .. } { fail InUse {} }
  file.real_path = real_path_of(path)
  if read_save(path) is some((saved, header)) { (file.saved, file.headers) = (saved, [header]) }
  file
}

// Saves this, unless it's there already. `failure` then says how that went.
pub fn SaveFile.write(edit self, saved: Save) {
  {
    if @failure is none and saved == @saved and not @is_disturbed() { return }
    @regain_lock()
    @replace_with(save.encode(saved))
  } catch e {
    @failure = e
    return
  }

  (@saved, @failure) = (saved, none)
}

// Whether the file that this game last read or wrote, or its lock, has been removed or replaced.
fn SaveFile.is_disturbed(self) -> Bool {
  if @headers.is_empty() { return false }
  @has_lost_lock() or io.stat(@path)?.kind != :file or not @is_own(io.read(@path))
}

fn SaveFile.replace_with(edit self, contents: [u8]) {
  @headers.push(header_of(contents))
  io.update(@path, found => {
    // If the lock was missing or removed, another game may have saved bests that aren't known here.
    if found is some(there) and not @is_own(there) { fail io.error(@path, :changed) }
    copy contents
  })

  @headers = [header_of(contents)]
}

// Whether this is a save that this game has read or written.
fn SaveFile.is_own(self, contents: [u8]) -> Bool { @headers.has(header_of(contents)) }

fn header_of(contents: [u8]) -> List<u8> { copy contents.first_items(save.header_size) }

// Returns the save and its header, or none if there's no file yet.
fn read_save(path: Path) -> (Save, List<u8>)? {
  stat = try io.stat(path)
  if stat.kind is not :file { fail Unusable.foreign }
  contents = io.read(path)
  (save.decode(contents), header_of(contents))
}

// This fails only with `busy`, which means that another game has the lock. After any other error,
// as on a read-only disk, the game goes on without one.
fn SaveFile.make_folder_and_lock(edit self) {
  beside = lock_path(@path)
  {
    if missing_folder(beside) is some(folder) { io.make_folders(folder) }
    @lock = io.lock(beside, 0s)
  } catch e {
    if e.reason is :busy { fail e }
  }
}

// Takes the lock again, if it was never held or has been lost.
fn SaveFile.regain_lock(edit self) {
  if @has_lost_lock() {
    @lock = none
    @use_real_path_if_removed()
  }

  if @lock is none { @make_folder_and_lock() }
}

// A lock keeps nobody out once its file has been removed or moved.
fn SaveFile.has_lost_lock(self) -> Bool {
  lock = @lock else return false
  held = file_details.metadata_of(lock.file)
  named = io.stat(lock_path(@path)) else return true
  (named.device, named.inode) != (held.device, held.inode)
}

// A removed folder can't be made again through a link to it, or as the working folder.
fn SaveFile.use_real_path_if_removed(edit self) {
  if @real_path is some(real) and missing_folder(real) is not none { @path = real }
}

// The folder that this file belongs in, if it isn't there.
fn missing_folder(file: Path) -> Path? {
  folder = try file.parent()
  if io.exists(folder) { none } else { folder }
}

// Each save is a new file, so the lock is one beside it.
fn lock_path(path: Path) -> Path { "{target_of(path)}.lock" }

// It's none if the save's folder isn't there.
fn real_path_of(path: Path) -> Path? {
  target = target_of(path)
  :ok(folder) = Disk.real_path(target.parent() else ".") else return none
  system.any_path("{folder}/{try target.name()}")
}

// Where the path leads, if it's a link.
fn target_of(path: Path) -> Path {
  if Disk.save_target(path) is :other(linked) { system.any_path(linked) } else { path }
}

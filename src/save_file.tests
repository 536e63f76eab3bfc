import file_details
import system { FakeDisk }
import ./bests { Bests, made_up_best }

with Fs, Disk, FileInfo, FileControl = FakeDisk.new()

// It has a best on each of this many seeds.
fn with_bests(count: Int) -> Save {
  var bests = Bests.new()
  for seed in 0..count { _ = bests.offer(made_up_best(seed, 1m)) }
  Save { bests }
}

fn write_bests(path: Path, count: Int) {
  var file = open(path)
  file.write(with_bests(count))
  expect file.failure is none
}

fn on_disk(path: Path) -> Save { save.decode(io.read(path)) }

test "with no file, nothing is kept, and the first save makes it and its folders" {
  expect open("new/folder/save").saved == Save {} and not io.exists("new/folder/save")
  write_bests("new/folder/save", 2)
  expect open("new/folder/save").saved == with_bests(2)
}

test "a damaged save or another program's file is refused, and nothing is touched" {
  whole = save.encode(with_bests(2))
  io.save("half", whole[..whole.size / 2])
  io.save("hello", "hello")
  before = Fs.files
  expect open("half") fails Unusable.damaged
  expect open("hello") fails Unusable.foreign
  expect Fs.files == before
}

test "a folder isn't a save" {
  io.make_folders("save")
  expect open("save") fails Unusable.foreign
}

test "a save is in use, by any name, until its game ends" {
  file_details.make_symlink("save", "link")
  var first = open(each<Path>("save", "link"))
  if each(false, true) { first.write(with_bests(1)) }
  expect open(each<Path>("save", "./save", "link")) fails InUse {}
  write_bests("other", 3)

  saved = first.saved
  _ = take first
  expect open("save").saved == saved
}

test "whichever step of a save fails, the file is whole, and the next save works" {
  write_bests("save", 1)
  var file = open("save")
  Fs.failing_changes = [each(0..8)]
  file.write(with_bests(2))
  expect on_disk("save") == with_bests(2)
    or (file.failure is not none and on_disk("save") == with_bests(1))

  Fs.failing_changes = []
  file.write(with_bests(3))
  expect file.failure is none and on_disk("save") == with_bests(3)
}

test "a power cut at any step of a save loses no best" {
  write_bests("save", 1)
  var file = open("save")
  Disk.power_loss_after = each(0..8)
  file.write(with_bests(2))
  has_worked = file.failure is none
  _ = take file
  Disk.restart(each(0..10))
  save_file = open("save")
  found = save_file.saved
  expect found == with_bests(2) or (found == with_bests(1) and not has_worked)
}

test "a game that had no lock never overwrites another's bests" {
  Fs.denied = ["save.lock"]
  var unlocked = open("save")
  Fs.denied = []

  var other = open("save")
  other.write(with_bests(2))
  reason: system.FsError = if each(false, true) {
    :busy
  } else {
    _ = take other
    :changed
  }

  unlocked.write(with_bests(1))
  expect unlocked.failure?.reason == reason and on_disk("save") == with_bests(2)
}

// What can happen between two saves.
type Mishap =
  | remove_folder
  | move_folder
  | remove_save
  | remove_lock
  | replace_save
  | open_other_game
  | close_other_game

// Each has the mishaps before a save, and whether that save has anything new.
type Rounds = List<(List<Mishap>, Bool)> where it.size <= 6

test "whatever befalls its folder, a save is written and locked unless it's now another's" (
  rounds: Rounds,
) {
  theirs = with_bests(9)
  write_bests("home/stub/save", 1)
  var file = open("home/stub/save"), count = 1
  var other: SaveFile? = none, is_taken = false, is_replaced = false
  for (mishaps, has_news) in rounds {
    for mishap in mishaps {
      match mishap {
        :remove_folder | :move_folder => {
          io.remove_tree("moved")
          if mishap is :move_folder and io.exists("home") { io.rename("home", "moved") }
          io.remove_tree("home")
          (is_taken, is_replaced) = (false, false)
        }
        :remove_save => {
          io.remove("home/stub/save")
          is_replaced = false
        }
        :remove_lock => {
          io.remove("home/stub/save.lock")
          is_taken = false
        }
        :replace_save => {
          io.make_folders("home/stub")
          io.save("home/stub/save", save.encode(theirs))
          is_replaced = true
        }
        :open_other_game => {
          other = open("home/stub/save") catch InUse(_) { continue }
          is_taken = true
        }
        :close_other_game => {
          _ = other.take()
          is_taken = false
        }
      }
    }

    if has_news { count += 1 }
    before = Fs.files.get("home/stub/save")
    file.write(with_bests(count))
    if is_taken or is_replaced {
      expect file.failure?.reason == if is_taken { :busy } else { :changed }
      expect Fs.files.get("home/stub/save") == before
    } else {
      expect file.failure is none and on_disk("home/stub/save") == with_bests(count)
      expect open("home/stub/save") fails InUse {}
    }
  }
}

test "a save with nothing new still comes back, even if a link leads to its removed folder" {
  write_bests("stub/save", 2)
  file_details.make_symlink("stub/save", "link")
  var file = open(each<Path>("stub/save", "link"))
  io.remove_tree("stub")
  file.write(with_bests(2))
  expect on_disk("stub/save") == with_bests(2)
  expect open("stub/save") fails InUse {}
  expect file.failure is none
}

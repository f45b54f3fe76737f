// Moves a held file into accepted/ or rejected/. A writer that had it open can still change it, so
// it's checked once more just before the move.
part of drop_folder

import time

// Returns false if the file has gone or its sounding was overwritten.
pub fn DropFolder.keep(self, held: Held, today: time.Date) -> Bool {
  folder: Path = "{@path_of("accepted")}/{today}"
  io.make_folders(folder)
  name = name_in(folder, held)
  @still_has(held.file, :leading_sounding) and @move(held.file, "{folder}/{name}")
}

// Returns false if the file has gone or changed, so that the reason is no longer about it.
pub fn DropFolder.set_aside(self, held: Held, reason: Str, today: time.Date) -> Bool {
  // The reason comes first, so that a crash can't leave a rejected file without one.
  claim before DropFolder.move(_, _, _) { io.save(durable: true) returned _ }

  folder: Path = "{@path_of("rejected")}/{today}"
  io.make_folders(folder)
  name = name_in(folder, held)

  reason_file: Path = "{folder}/{name}.reason"
  io.save(reason_file, "{reason}\n")
  was_moved = @still_has(held.file, :verdict) and @move(held.file, "{folder}/{name}")
  if not was_moved { io.remove(reason_file) }
  was_moved
}

fn DropFolder.move(self, arrival: Arrival, target: Path) -> Bool {
  // A sounding is removed only if that same file is safely in the archive.
  claim before io.remove(_, _) {
    io.sync_parent(target) returned _
      and last io.stat_no_follow(target) returned some(found)
      and found.is_same_file(arrival.stat)
  }

  // A power cut in the middle of a rename can leave the file under both names.
  if io.stat_no_follow(target) is some(found) and found.is_same_file(arrival.stat) {
    io.sync_parent(target)
    io.remove(@path_of(arrival.name))
    return true
  }

  io.rename_new(@path_of(arrival.name), target) catch io.Error { reason: :missing, .. } {
    return false
  }

  true
}

// Returns the first of NAME, NAME.2, NAME.3 and so on that no other file in the folder has.
fn name_in(folder: Path, held: Held) -> Text {
  stem = held.name().first_bytes(max_name_bytes)
  var candidate = copy stem, number = 1
  while io.stat_no_follow("{folder}/{candidate}") is some(holder)
      and not holder.is_same_file(held.file.stat) {
    number += 1
    candidate = "{stem}.{number}"
  }

  candidate
}

// An earlier run may have ended between a move and its sync. A power cut could then bring the file
// back long after its turn, to be judged again.
pub fn DropFolder.sync_last_moves(self) {
  for name in ["accepted", "rejected"] {
    archive = @path_of(name)
    names = io.list_names(archive) catch io.Error { reason: :missing, .. } { continue }
    if names.last_where(day => time.Date.parse(day) is not none) is some(latest) {
      io.sync("{archive}/{latest}")
    }

    io.sync(archive)
  }

  io.sync(@top)
}

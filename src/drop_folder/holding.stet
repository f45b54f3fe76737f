// The sounder may reuse a name at any instant, and no check can rule that out before a rename. So a
// file is first *held*: given a hidden name that only this program uses, and read again there.
part of drop_folder

// A file that was read where the sounder can't replace it. Only such a file can be filed.
pub type Held { pub readonly file: Arrival }
  claim @file.name.starts_with(held_name.prefix)

// The name that the sounder gave it.
pub fn Held.name(self) -> Str { held_name.original(@file.name) }

// Returns the file if it was held for this sounding, and has at most been added to since.
pub fn held_for(file: Arrival, accepted: Sounding) -> Held? {
  if not held_name.was_held_whole(file.name) { return none }
  if file.leading_sounding() == accepted { Held { file } } else { none }
}

spec fn has_what_was_listed(found: Contents, listed: Contents) -> Bool {
  found == listed
    or (found is :faulty(fault, _) and listed is :faulty(listed_fault, _) and fault == listed_fault)
}

// Returns none if the file has gone, or doesn't read as it did. Whatever had its name is then held
// in its place, and is in the next listing.
pub fn DropFolder.hold(self, arrival: Arrival) -> Held? {
  // The contents that are handed on were read under the name that the file now has.
  claim if succeeds and result is some(held) {
    has_what_was_listed(held.file.contents, arrival.contents)
      and if not held_name.is_held(arrival.name) {
        io.rename(durable: true) returned _
          and last DropFolder.look_at returned some(again)
          and again == held.file
      }
  }

  // Only a whole file is ever given a name that says so.
  claim if succeeds and result is some(held) and held_name.was_held_whole(held.file.name) {
    held.file == arrival or arrival.contents is :whole(_)
  }

  // One that was held as faulty needs a new name if its writer has mended it.
  is_whole = arrival.contents is :whole(_)
  if held_name.parse(arrival.name) is some(current) and (current.was_whole or not is_whole) {
    return Held { file: arrival }
  }

  // `rename_new` won't do, since on NFS it links and then removes, and could remove a replacement.
  // It has to be durable, or a power cut could put an accepted sounding back in the sounder's way.
  original = held_name.original(arrival.name).first_bytes(max_name_bytes)
  name = @first_free(HeldName { original, was_whole: is_whole })
  io.rename(@path_of(arrival.name), @path_of(name)) catch io.Error { reason: :missing, .. } {
    return none
  }

  // A replacement can have the same stat, if it came within a tick of the disk's clock.
  file = try @look_at(name)
  if file.has_same(:verdict, arrival) { Held { file } } else { none }
}

// Returns the name with the lowest number that no file has.
fn DropFolder.first_free(self, name: HeldName) -> Text {
  var number = 1
  loop {
    candidate = name.text(number)
    if io.stat_no_follow(@path_of(candidate)) is none { return candidate }
    number += 1
  }
}

// The folder that the ionosonde writes into. A sounding stays at its top until it has been dealt
// with, and is then renamed into accepted/ or rejected/. So whatever a crash interrupts is still
// there for the next run.
//
// A file is listed, then held, and then archived. Each of those jobs is a part of this module.
part drop_folder/listing, drop_folder/holding, drop_folder/archive

import io
import time
import ./arrival { Arrival, Aspect, Contents }
import ./held_name { HeldName }
import ./sounding { Sounding }

// Linux allows 255, and this leaves room for a number and either ".reason" or a held name's prefix.
const max_name_bytes = 230

pub type DropFolder { pub readonly top: Path }

pub fn DropFolder.new(top: Path) -> DropFolder { DropFolder { top } }

// The name goes in as data, so a link by that name can't lead out of the folder.
fn DropFolder.path_of(self, name: Str) -> Path { "{@top}/{name}" }

fn DropFolder.look_at(self, name: Str) -> Arrival? { Arrival.read(@path_of(name), name) }

// Whether the file that was read is still there, and unchanged in that way.
pub fn DropFolder.still_has(self, file: Arrival, aspect: Aspect) -> Bool {
  io.stat_no_follow(@path_of(file.name)) == file.stat
    or (@look_at(file.name) is some(again) and again.has_same(aspect, file))
}

// Whether a program has the file open for writing. Linux only tells that to its owner and to root.
pub fn DropFolder.is_known_to_be_open(self, file: Arrival) -> Bool {
  io.is_open_for_writing(@path_of(file.name)) == true
}

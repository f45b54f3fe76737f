// Keeps other replanners off the plan file. Each save puts a new file at the plan's name, so the
// lock is on an empty, hidden file beside it. Linux releases it however the program ends. The file
// is never removed, or one replanner could lock it while another made a new one.
import file_details
import io

// Linux allows 255, and this leaves room for the prefix.
const max_name_bytes = 239

// The lock lasts until this is dropped.
pub type PlanLock { pub readonly plan_path: Path, file: io.File }

pub data LockGone {}

pub LockGone is Shown {
  fn text(self) -> LogLine { "the plan was moved, or its lock file was removed" }
}

// Returns none if another replanner has the plan.
pub fn PlanLock.acquire(plan_path: Path) -> PlanLock? {
  claim if succeeds and result is some(lock) {
    lock.plan_path == plan_path and io.File.lock(shared: false) returned _
  }

  // It writes nothing, so a replanner that's refused leaves the plan as it was.
  claim never uses files except [
    files.read,
    file_details.with_parent,
    io.Folder.create_new,
    io.Folder.open_to_write,
    io.File.lock,
  ]

  // It takes the plan's owner and mode, so that one run under sudo doesn't shut out the usual user.
  file = beside_plan(plan_path, (folder, name) => {
    folder.create_new(lock_name(name), replacing: name) catch io.Error { reason: :exists, .. } {
      folder.open_to_write(lock_name(name), create: false)
    }
  })

  file.lock(0s) catch io.Error { reason: :busy, .. } { return none }
  PlanLock { plan_path, file }
}

// Fails unless the locked file is still the one that another replanner would try.
pub fn PlanLock.confirm(self) {
  found = beside_plan(@plan_path, (folder, name) => folder.stat(lock_name(name)))
  if not (found is some(stat) and stat.is_same_file(@file.stat())) { fail LockGone {} }
}

// Calls `f` with the folder and the name that a save would write to, however the path is spelled.
fn beside_plan<T: Owned>(plan_path: Path, f: fn(io.Folder, Str) -> T fails io.Error) -> T {
  file_details.with_parent(file_details.resolve_link(plan_path), f)
}

fn lock_name(plan_name: Str) -> Text { ".replanner-lock.{plan_name.first_bytes(max_name_bytes)}" }

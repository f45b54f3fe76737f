import system { FakeDisk }

with Fs, Disk, FileInfo, FileControl = FakeDisk.new()

test "the lock file has the plan's permissions" {
  io.save("plan", "")
  file_details.chmod("plan", 0o660)
  expect PlanLock.acquire("plan") is not none
  expect file_details.metadata(".replanner-lock.plan", false)?.mode == 0o660
}

test "a link in the lock file's place isn't followed" {
  file_details.make_symlink("elsewhere", ".replanner-lock.plan")
  expect PlanLock.acquire("plan") fails io.Error { .. }
  expect not io.exists("elsewhere")
}

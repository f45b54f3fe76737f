// When a file that's half-written, open or unreadable is taken, and who waits for it.
import io
import system
import server/scenarios { main_host, set_disk_fault, wait }
import ../main {
  accepted, accepted_in_log, archived, at_each_file_operation, deliver, filed, has, left_in_drop,
  reason_for, rejected, rows, sounding, start_watching, stop, waiting_path, with_example_net,
  with_machine, working_limit,
}

test "a file that's written a byte at a time is read only when it's whole" with scenarios {
  with_machine(() => {
    process = start_watching()
    whole = sounding("09:00", "19.8", fo_f2: "6.0", fo_e: "2.0")
    for size in 0..whole.size {
      deliver("a", whole[..size])
      wait(5s)
      expect has("drop", "a") and rows().is_empty()
    }

    deliver("a", whole)
    expect has(accepted, "a") and rows()[23] == "7195 5357 16830 0"
    stop(process)
  })
}

test "an abandoned file is set aside after a minute, and holds up no others" with scenarios {
  with_machine(() => {
    process = start_watching()
    deliver("a", sounding("09:00").trim())
    deliver("b", sounding("09:15"))
    expect has(accepted, "b")

    wait(55s)
    expect has("drop", "a")
    wait(15s)
    expect reason_for("a") == "it doesn't end with a line break, so it may be cut off\n"
    stop(process)
  })
}

test "a file that can't be read holds up no others, and is set aside in the end" with scenarios {
  with_machine(() => {
    process = start_watching()
    deliver("a", sounding("09:00") + "\n".repeat(1 << 20))
    expect rows().is_empty()
    deliver("b", sounding("09:15", "6.0"))
    expect has(accepted, "b") and has("drop", "a")

    wait(70s)
    expect reason_for("a") is some(reason) and reason.starts_with("it can't be read: ")
    expect rows()[23] == "3815 none 5100 0"
    stop(process)
  })
}

test "a writer that keeps its file open may pause for as long as it likes" with scenarios {
  with_machine(() => {
    process = start_watching()
    main_host().run_function(() => {
      file = io.open_to_write("drop/a.sounding")
      file.add(sounding("09:00")[..30])
      wait(5m)
      file.add(sounding("09:00")[30..])
    })

    wait(1s)
    expect has(accepted, "a") and rows()[23] == "7195 5357 7650 0"
    stop(process)
  })
}

test "a writer may correct its file before it closes it" with scenarios {
  with_machine(() => {
    process = start_watching()
    main_host().run_function(() => {
      file = io.open_to_write("drop/a.sounding")
      file.add(sounding("09:00"))
      wait(1s)
      file.write_at(0, sounding("09:00", "6.0"))
    })

    wait(1s)
    expect has(accepted, "a") and rows()[23] == "3815 none 5100 0"
    stop(process)
  })
}

test "whatever an open file has so far, the verdict is on what it's closed with" with scenarios {
  with_machine(() => {
    process = start_watching()
    whole = "{sounding("09:00", "6.0", fo_e: "2.0")}foEs 4.1\n"
    draft = each(
      whole,
      sounding("09:00", "9.0", fo_e: "2.0"),
      sounding("09:00", "-", fo_e: "2.0"),
      sounding("23:00", day: "2027-01-07"),
    )
    main_host().run_function(() => {
      file = io.open_to_write("drop/a.sounding")
      for byte in draft.bytes {
        file.add([byte])
        wait(1s)
      }

      file.write_at(0, whole)
    })

    wait(1s)
    stop(process)
    expect filed(accepted) == [whole] and rows()[23] == "3815 none 5100 0"
    expect process.stderr().count("file=") == 1
  })
}

test "a sounding that's never closed is taken after a minute, and keeps its turn" with scenarios {
  with_machine(() => {
    process = start_watching()
    trailer = each("", "# all is well\n")
    main_host().run_function(() => {
      file = io.open_to_write("drop/a.sounding")
      file.add(sounding("09:00"))
      io.save("drop/b.sounding", sounding("09:15", "6.0"))
      for seconds in 5..=75 by 5 {
        wait(5s)
        if seconds < 60 {
          expect io.exists("drop/a.sounding") and io.exists("drop/b.sounding")
        }

        file.add(trailer)
      }

      expect io.list_names("drop").join(" ") == ".keep accepted"
    })

    expect has(accepted, "a") and has(accepted, "b") and rows()[23] == "3815 none 5100 0"
    stop(process)
  })
}

test "an open file's minute starts again when its sounding changes" with scenarios {
  with_example_net(() => {
    process = start_watching()
    main_host().run_function(() => {
      file = io.open_to_write("drop/a.sounding")
      file.add(sounding("09:00", "19.0", fo_f2: "6.0", fo_e: "2.8"))
      wait(50s)
      file.write_at(0, sounding("09:00", "15.0", fo_f2: "6.0", fo_e: "2.8"))
      wait(50s)
      expect io.exists("drop/a.sounding")
      wait(30s)
      expect io.exists("drop/accepted/2027-01-07/a.sounding")
    })

    expect working_limit() == 12_750 and rows()[9] == "10200 7195 12750 0"
    stop(process)
  })
}

// The disk is slow and the lines are fewer than in slow/open_files.py, which does this in real
// time.
test "an open file has a minute of its own, though another has the same sounding" with scenarios {
  with_example_net(() => {
    process = start_watching()
    main_host().run_function(() => {
      first = io.open_to_write("drop/a.sounding")
      first.add(sounding("09:00"))
      wait(50s)
      second = io.open_to_write("drop/b.sounding")
      second.add(sounding("09:00"))
      wait(50s)
      expect has(accepted, "a") and has("drop", "b")
      wait(30s)
      expect has(accepted, "b")
    })

    stop(process)
    expect process.stderr().contains(`info: already accepted file="b.sounding"`)
    expect process.stderr().count("replanned") == 1
  })
}

test "an open file with no last line break is never taken or logged, and can be overtaken"
    with scenarios {
  with_example_net(() => {
    process = start_watching()
    main_host().run_function(() => {
      file = io.open_to_write("drop/a.sounding")
      file.add(sounding("09:00", "5.0").trim())
      wait(90s)
      expect has("drop", "a") and not process.stderr().contains("a.sounding")

      deliver("b", sounding("09:15"))
      expect has(accepted, "b")
      file.add("\n")
    })

    wait(1s)
    expect reason_for("a") is some(reason) and reason.starts_with("it's no newer")
    expect rows()[9] == "7195 5330.5 7650 0"
    stop(process)
  })
}

test "an open file that grows faster than it can be moved is taken after a minute" with scenarios {
  set_time_limit(120s)
  with_example_net(() => {
    process = start_watching()
    set_disk_fault(:slow(300ms))
    main_host().run_function(() => {
      file = io.open_to_write("drop/a.sounding", durable: false)
      file.add(sounding("09:00", "9.0"))
      for tick in 1..=320 {
        wait(250ms)
        file.add("h\n")
        if tick == 20 {
          io.save("drop/b.sounding", sounding("09:15", "5.0"), durable: false)
        }

        if tick == 200 { expect left_in_drop() == ".keep a.sounding b.sounding" }
      }

      expect archived(accepted) == "a.sounding b.sounding" and rows()[9] == "3815 none 4250 0"
    })

    stop(process)
  })
}

test "no verdict is put off by further lines, however they're added" with scenarios {
  set_time_limit(120s)
  with_machine(() => {
    process = start_watching()
    set_disk_fault(:slow(300ms))
    (muf, folder) = each(("9.0", accepted), ("90", rejected), ("-", rejected))

    // A file that's open and has no sounding is never taken.
    stays_open = muf != "-" and each(false, true)
    main_host().run_function(() => {
      var kept = List<io.File>()
      file = io.open_to_write("drop/a.sounding", durable: false)
      file.add(sounding("09:00", muf))
      if stays_open { kept.push(file) } else { file.close() }
      io.save("drop/b.sounding", sounding("09:15", "5.0"), durable: false)
      for _ in 0..if stays_open { 320 } else { 80 } {
        wait(250ms)
        path = waiting_path("a") else continue
        io.open_to_write(system.any_path(path), durable: false).add("h\n")
      }

      expect has(folder, "a") and has(accepted, "b")
    })

    stop(process)
  })
}

test "no further line starts an open file's minute again, at whatever instant it comes"
    with scenarios {
  set_time_limit(120s)
  with_machine(() => {
    process = start_watching()
    (muf, folder) = each(("9.0", accepted), ("90", rejected))
    (first_part, rest) = each(("h\n", ""), ("hmF2 2", "50\n"))
    main_host().run_function(() => {
      file = io.open_to_write("drop/a.sounding")
      file.add(sounding("09:00", muf))
      wait(59s)
      _ = at_each_file_operation(100, () => file.add(first_part), span: 2s)
      file.add(rest)
      wait(1s)
      expect has(folder, "a")
    })

    stop(process)
  })
}

// Linux can show part of a single write, so any writer may be seen in the middle of a line.
test "a sounding keeps its turn while a line is being added, but not once it's left cut off"
    with scenarios {
  with_machine(() => {
    (is_finished, start, pause) = (each(false, true), each(1s, 55s, 59s), each(1ms, 400ms))
    main_host().run_function(() => {
      file = io.open_to_write("drop/a.sounding")
      file.add(sounding("09:00", "9.0"))
      io.save("drop/b.sounding", sounding("09:15", "5.0"))
      process = start_watching()
      wait(start)
      for _ in 0..20 {
        file.add("hmF2 2")
        wait(pause)
        if not is_finished { break }
        file.add("50\n")
        wait(100ms)
      }

      wait(1s)
      if is_finished {
        wait(70s)
        expect accepted_in_log(process) == "a b"
      } else {
        expect accepted_in_log(process) == "b" and has("drop", "a")
      }

      stop(process)
    })
  })
}

test "a backlog of open files takes one minute, and one that's overwritten starts again"
    with scenarios {
  with_example_net(() => {
    is_overwritten = each(false, true)
    main_host().run_function(() => {
      var files = List<io.File>()
      for name, clock in Map.of_pairs([
        ("d", "09:00"),
        ("c", "09:15"),
        ("b", "09:30"),
        ("a", "09:45"),
      ]) {
        files.push(io.open_to_write("drop/{name}.sounding"))
        files[files.size - 1].add(sounding(clock, if name == "a" { "5.0" } else { "9.0" }))
      }

      process = start_watching()
      wait(50s)
      expect left_in_drop() == ".keep a.sounding b.sounding c.sounding d.sounding"
      if is_overwritten {
        files[2].write_at(0, sounding("09:30", "8.0"))
        wait(50s)
        expect archived(accepted) == "c.sounding d.sounding"
      }

      wait(30s)
      expect accepted_in_log(process) == "d c b a" and left_in_drop() == ".keep accepted"
      stop(process)
    })

    expect rows()[9] == "3815 none 4250 0"
  })
}

// What a writer does with its file, in ticks of five seconds. It begins `gap` ticks after the last
// one did, and may overwrite its MUF or close the file that long after it began.
data Writer { gap: Ticks, overwrites: Ticks?, closes: Ticks? }
type Ticks = Int where 0 <= it <= 11
type Writers = List<Writer> where it.size <= 5

test "each open file is taken when its own minute is over and the older ones have gone" (
  writers: Writers,
) with scenarios {
  set_time_limit(120s)
  with_machine(() => {
    process = start_watching()
    var begins = List<Int>(), due = List<Int>()
    for writer in writers {
      begin = (begins.last() else 0) + writer.gap
      begins.push(begin)
      due.push(max(begin + (writer.closes else (writer.overwrites else 0) + 12), due.last() else 0))
    }

    main_host().run_function(() => {
      var files = Map<Int, io.File>()
      for tick in 0..=(due.last() else 0) + 2 {
        for index, writer in writers {
          age = tick - begins[index]
          if age == 0 { files[index] = io.open_to_write("drop/{index}.sounding") }
          file = files.get(index) else continue
          if age == 0 { file.add(sounding("0{index}:00", "9.0")) }
          if writer.overwrites == age { file.write_at(0, sounding("0{index}:00", "8.0")) }
          if writer.closes == age { _ = files.swap_remove(index) }
        }

        // The folder is listed every two ticks, whatever happens.
        wait(1s)
        for index, due_tick in due {
          if tick < due_tick { expect not has(accepted, "{index}") }
          if tick >= due_tick + 2 { expect has(accepted, "{index}") }
        }

        wait(4s)
      }
    })

    stop(process)
  })
}

// These tests run the real main on a simulated machine.
import exec { Script }
import file_details
import sim
import system
import server/scenarios {
  CommandResult, becomes_true, check_concurrent, power_loss, main_host, run_command, start_command,
  write_file,
}
import ./disks { hard_link, put, symlink }
import ./scan

const both = "--volume /a 100K 50 --volume /b 100K 20"

fn kilobytes(n: Size, fill: Str) -> Text { fill.repeat(n * 1_024) }

// /a is short of space, and /b of file slots. climate and ocean share a file.
fn with_crowded_site(scene: fn()) {
  scenarios.run(main, autostart: false, files: [("jobs", "fusion\n")], () => {
    main_host().run_function(() => {
      put("/a/climate/grid", kilobytes(20, "g"))
      hard_link("/a/climate/grid", "/a/ocean/grid")
      put("/a/fusion/state", kilobytes(10, "f"))
      put("/a/stars/sky", kilobytes(68, "s"))
      for i in 0..7 { put("/b/genes/read{i}", kilobytes(1, "{i}")) }
      for i in 0..3 { put("/b/words/page{i}", "") }
      put("/b/quakes/waves", kilobytes(30, "w"))
      put("/b/readme", "")
      put("/b/license", "")
      put("/b/.archive/note", "")
      put("/b/.archive/index", "")
    })

    main_host().edit_disk(disk => for volume in ["/a", "/b"] { disk.mount(volume) })
    scene()
  })
}

const preview_text = """
  Now
  Volume     Bytes      Limit    Use  Files  Limit    Use  State
  /a      98.0 KiB  100.0 KiB  98.0%      7     50  14.0%  short of space
  /b      37.0 KiB  100.0 KiB  37.0%     19     20  95.0%  short of file slots

  Staying put
  /a  fusion: fusion has a running job

  Moves
  Step  From  To     Bytes   Peak  Files    Peak  Projects
     1  /b    /a       0 B  98.2%      4   24.0%  words
     2  /a    /b  20.0 KiB  57.2%      3  100.0%  climate + ocean
     3  /b    /a   7.0 KiB  85.2%      8   38.0%  genes

  Afterward
  Volume     Bytes      Limit    Use  Files  Limit    Use  State
  /a      85.0 KiB  100.0 KiB  85.0%     18     50  36.0%  ok
  /b      50.0 KiB  100.0 KiB  50.0%     12     20  60.0%  ok

  3 moves to copy 27.0 KiB in 15 files. That leaves every volume at or below 90% of its limits.

  """

test "the preview shows an order that fits at every step" with scenarios {
  with_crowded_site(() => {
    expect run_command("{both} --jobs jobs") == CommandResult { stdout: preview_text }
  })
}

test "a job in one project holds the one that's tied to it" with scenarios {
  with_crowded_site(() => {
    write_file("jobs", "fusion\n/a/ocean\n")
    result = run_command("{both} --jobs jobs")
    expect result.exit_code == 3
    expect result.stdout.contains("/a  climate + ocean: ocean has a running job\n")
    expect result.stdout.count("climate") == 1
    expect result.stdout.ends_with("No plan brings every volume down to 90% of its limits.\n")
  })
}

test "a program can list the jobs, and nothing is planned if it fails" with scenarios {
  with_crowded_site(() => {
    Exec.register("/bin/jobs", Script { steps: [:stdout("/a/fusion\n")] })
    expect run_command("{both} --jobs-program /bin/jobs") == CommandResult { stdout: preview_text }

    Exec.register("/bin/down", Script { code: 1 })
    expect run_command("{both} --jobs-program /bin/down") == CommandResult {
      exit_code: 1,
      stderr: "rebalance: couldn't list the running jobs: /bin/down failed\n",
    }
  })
}

test "every list counts, wherever it comes among the options" with scenarios {
  with_crowded_site(() => {
    // None ends in a newline, so joining two would spoil a name.
    write_file("one", "ocean")
    write_file("two", "stars")
    Exec.register("/bin/one", Script { steps: [:stdout("fusion")] })
    Exec.register("/bin/two", Script { steps: [:stdout("/b/genes")] })
    lists = each(
      "--jobs one --jobs two --jobs-program /bin/one --jobs-program /bin/two",
      "--jobs-program /bin/two --jobs two --jobs-program /bin/one --jobs one",
    )

    result = run_command("{both} {lists}")
    for name in ["ocean", "stars", "fusion", "genes"] {
      expect result.stdout.contains(": {name} has a running job\n")
    }
  })
}

test "one list that can't be read stops the run, although the others can" with scenarios {
  with_crowded_site(() => {
    Exec.register("/bin/up", Script {})
    Exec.register("/bin/broken", Script { runnable: false })
    Exec.register("/bin/down", Script { code: 1 })
    lists = each(
      "--jobs gone --jobs jobs",
      "--jobs jobs --jobs gone",
      "--jobs-program /bin/down --jobs-program /bin/up",
      "--jobs-program /bin/broken --jobs-program /bin/up",
      "--jobs jobs --jobs-program /bin/up --jobs-program /bin/down",
    )

    expect run_command("{both} {lists} --apply --yes")
      is CommandResult { exit_code: 1, stdout: "", .. }
  })
}

test "the target decides what's crowded, and a stray name is reported" with scenarios {
  with_crowded_site(() => {
    write_file("jobs", "fuson\n")
    result = run_command("{both} --jobs jobs --target 98")
    expect result.exit_code == 0 and result.stdout.contains("\nNothing to move.")
    expect result.stderr.contains("fuson")
  })
}

test "a wrong command line exits with 2, and a wrong file with 1" with scenarios {
  with_crowded_site(() => {
    expect run_command(both).exit_code == 2
    expect run_command("--volume /a 1G 1M --jobs jobs").exit_code == 2
    expect run_command("{both} --volume /c lots 1M --jobs jobs").exit_code == 2
    expect run_command("{both} --jobs jobs --target 101").exit_code == 2
    expect run_command("{both} --jobs gone").exit_code == 1
    expect run_command("{both} --volume /c 1G 1M --jobs jobs").exit_code == 1
    expect run_command("{both} --volume /a/stars 1G 1M --jobs jobs").exit_code == 1
  })
}

const apply = "{both} --jobs jobs --apply --yes"

fn top_names() -> List<Text> {
  main_host().run_function(() => io.list_names("/a") + io.list_names("/b"))
}

test "applying makes the moves that were shown, and leaves nothing more to do" with scenarios {
  progress = """

    Step 1 of 3: moving words, 0 B in 4 files
      /b/words -> /a/words
    Step 2 of 3: moving climate + ocean, 20.0 KiB in 3 files
      /a/climate -> /b/climate
      /a/ocean -> /b/ocean
    Step 3 of 3: moving genes, 7.0 KiB in 8 files
      /b/genes -> /a/genes
    Done.

    """

  with_crowded_site(() => {
    expect run_command(apply) == CommandResult { stdout: preview_text + progress }
    expect main_host().run_function(() => io.is_same_file("/a/climate/grid", "/b/ocean/grid"))

    // The volumes are now just as the preview said that they'd be.
    again = run_command(apply)
    expect again.exit_code == 0 and again.stdout.contains("Nothing to move.")
    expect again.stdout.lines()[1..4] == preview_text.lines()[15..18]
  })
}

test "nothing moves unless the answer is yes" with scenarios {
  with_crowded_site(() => {
    before = top_names()
    for answer in ["", "\n", "n\n", "yesterday\n"] {
      expect run_command("{both} --jobs jobs --apply", input: answer) == CommandResult {
        exit_code: 3,
        stdout: "{preview_text}Make these moves? [y/N] Nothing was moved.\n",
      }
    }

    expect run_command("{both} --jobs jobs --yes").exit_code == 2
    expect top_names() == before
    expect run_command("{both} --jobs jobs --apply", input: "Y\n").stdout.ends_with("Done.\n")
  })
}

test "a job that starts while the operator decides stops the run at its step" with scenarios {
  with_crowded_site(() => {
    process = start_command("{both} --jobs jobs --apply")
    expect becomes_true(1m, () => process.stdout().contains("[y/N]"))
    expect run_command(apply)
      == CommandResult { exit_code: 1, stderr: "rebalance: another run is rebalancing /a\n" }

    write_file("jobs", "ocean\n")
    process.type_text("y\n")
    expect process.wait_for_exit(1m) == 1
    expect process.stderr()
      == "rebalance: stopped at step 2, climate + ocean: a job has started there\n"
    expect top_names().count(name => name == "climate" or name == "genes") == 2
  })
}

// The tests below disturb one move at each of its file operations. /b has just enough file slots.
const tight = "--volume /a 2000 50 --volume /b 3000 6 --jobs jobs"

fn with_one_move(scene: fn()) {
  scenarios.run(main, autostart: false, files: [("jobs", "")], () => {
    main_host().run_function(() => {
      put("/a/p/runs/x", "x".repeat(1_900))
      hard_link("/a/p/runs/x", "/a/q/y")
      put("/a/q/z", "z")
      io.make_folders("/b")
    })

    main_host().edit_disk(disk => for volume in ["/a", "/b"] { disk.mount(volume) })
    scene()
  })
}

fn expect_intact_on(volume: Str) {
  main_host().run_function(() => {
    expect io.read_text("/a/p/runs/x") == "x".repeat(1_900) and io.read_text("/a/q/z") == "z"
    expect io.is_same_file("/a/p/runs/x", "/a/q/y")
    expect io.real_path("/a/p") == "{volume}/p" and io.real_path("/a/q") == "{volume}/q"
  })
}

test "whatever fails, the next run ends with the projects whole, moved and still tied"
    with scenarios {
  set_time_limit(300s)
  with_one_move(() => {
    if simulate(() => run_command("{tight} --apply --yes")).exit_code == 0 {
      power_loss()
      expect_intact_on("/b")
    }

    expect run_command("{tight} --apply --yes").exit_code == 0
    power_loss()
    expect_intact_on("/b")
    expect top_names() == ["p", "q", "p", "q"]
  })
}

const operation_count = 500

// Runs the move, and calls `meanwhile` just before one of its file operations.
fn move_with(
  operation: Int,
  meanwhile: concurrent fn() -> Bool fails io.Error,
) -> (CommandResult, Bool) {
  (result, answer) = sim.pause_at_file_operation(
    operation,
    1m,
    () => run_command("{tight} --apply --yes"),
    _ => main_host().run_function(() => meanwhile() catch e { panic("{e}") }),
  )

  if operation == operation_count { expect answer is none }  // So no operation was left out.
  (result, answer == true)
}

test "the receiver is within its limits at every moment" with scenarios {
  with_one_move(() => {
    (result, is_over) = move_with(each(1..=operation_count), () => {
      used = scan.volume(io.Folder.open_to_read("/b")).used
      used.bytes > 3_000 or used.files > 6
    })

    expect result.exit_code == 0 and not is_over
  })
}

test "a write at any moment is kept, at the old path or in an original that's reported"
    with scenarios {
  with_one_move(() => {
    (result, was_written) = move_with(each(1..=operation_count), () => {
      io.open_to_write("/a/q/z", create: false)
          .write_at(0, "!") catch io.Error { reason: :missing, .. } {
        return false
      }

      true
    })

    if not was_written { return }
    kept = top_names().filter(name => name.ends_with("-old-1"))
    folder = kept.first() else "q"
    expect main_host().run_function(() => io.read_text(system.any_path("/a/{folder}/z"))) == "!"
    if not kept.is_empty() {
      expect result.exit_code == 1 and result.stderr.contains(folder)
    }
  })
}

test "a hard link that's made at any moment still shares its file, or is reported" with scenarios {
  with_one_move(() => {
    (result, was_linked) = move_with(each(1..=operation_count), () => {
      // Once the old path is gone or leads to another disk, no link can be made.
      if file_details.metadata("/a/q", follow: false)?.kind != :folder { return false }
      hard_link("/a/q/z", "/a/r/z")
      true
    })

    if not was_linked { return }
    if top_names().first_where(name => name.ends_with("-old-1")) is some(kept) {
      expect result.exit_code == 1 and result.stderr.contains(kept)
    } else {
      expect_intact_on("/a")
      expect main_host().run_function(() => io.is_same_file("/a/q/z", "/a/r/z"))
    }
  })
}

// A copy's own folder is private until the rest of it is there.
fn has_finished_copying() -> Bool {
  io.list("/b").any(entry => {
    found = file_details.metadata("/b/{entry.name}", follow: false) else return false
    found.kind is :folder and found.mode != 0o700
  })
}

test "a job that starts before the copy is complete keeps the group where it is" with scenarios {
  with_one_move(() => {
    (_, was_started) = move_with(each(1..=operation_count), () => {
      if has_finished_copying() { return false }
      io.save("jobs", "/a/q")
      true
    })

    expect_intact_on(if was_started { "/a" } else { "/b" })
    if was_started { expect top_names() == ["p", "q"] }
  })
}

test "two runs at once don't get in each other's way" with scenarios {
  with_one_move(() => {
    check_concurrent("{tight} --apply --yes", "{tight} --apply --yes", reads: [tight], busy: [
      "another run is rebalancing",
    ])
  })
}

test "a move that can't be completed holds up every run until it can" with scenarios {
  with_one_move(() => {
    // Someone makes a folder at an old path, in the moment that it leads nowhere.
    (result, was_made) = move_with(each(1..=operation_count), () => {
      if io.exists("/a/q") { return false }
      io.make_folders("/a/q")
      true
    })

    if not was_made { return }
    expect result.exit_code == 1
    expect result.stderr.ends_with("exists. Mend that, and use --apply again\n")
    expect run_command(tight).stderr.contains("a move to /b is under way or was interrupted")

    main_host().run_function(() => io.remove("/a/q"))
    expect run_command("{tight} --apply --yes").exit_code == 0
    expect_intact_on("/b")
  })
}

test "a project stays if a link's two names would need different copies" with scenarios {
  with_one_move(() => {
    main_host().run_function(() => {
      // This is what `cp -al work backup/monday/` leaves.
      put("/a/ref/genome", "right")
      put("/b/ref/genome", "wrong")
      io.make_folders("/a/p/work")
      copying.make_link(io.Folder.open_to_edit("/a"), "p/work/genome", "../../ref/genome")
      hard_link("/a/p/work/genome", "/a/p/backup/monday/work/genome")
    })

    result = run_command("--volume /a 2000 50 --volume /b 3000 50 --jobs jobs --apply --yes")
    expect main_host().run_function(() => io.read_text("/a/p/work/genome")) == "right"
    expect result.exit_code == 3
    expect result.stdout.contains("/a  p + q: p/work/genome is a symbolic link with another name")
  })
}

test "a job program that's reached by a link on a volume isn't run" with scenarios {
  with_one_move(() => {
    Exec.register("/a/q/jobs", Script {})
    main_host().run_function(() => {
      put("/home/mallory/program", "")
      symlink("/home/mallory/program", "/a/q/jobs")
    })

    expect run_command("{tight} --jobs-program /a/q/jobs") == CommandResult {
      exit_code: 1,
      stderr: "rebalance: couldn't list the running jobs: /a/q/jobs is on a volume, where users could change it\n",
    }
  })
}

// Mounts can't be made in a test, so a disk that ignores case gives the volume its second path.
test "a job holds its project by the volume's other path, as with a bind mount" with scenarios {
  with_one_move(() => {
    main_host().edit_disk(disk => disk.ignores_case = true)
    write_file("jobs", "/A/p/runs")
    expect run_command("{tight} --apply --yes").exit_code == 3
    expect_intact_on("/a")
  })
}

test "a plan leaves out a move whose many small files the receiver's disk can't hold"
    with scenarios {
  scenarios.run(main, autostart: false, () => {
    main_host().run_function(() => {
      for i in 0..30 { put("/a/many/{i}", "x") }
      for i in 0..3 { put("/a/few/{i}", "x") }
      io.make_folders("/b")
    })

    main_host().edit_disk(disk => disk.free_bytes = 60_000)
    result = run_command("--volume /a 1K 30 --volume /b 1K 100 --jobs /dev/null --apply --yes")
    expect result.stderr == "" and result.exit_code == 3
    expect top_names() == ["few", "many", "few"]
  })
}

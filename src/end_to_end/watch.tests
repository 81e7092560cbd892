// The watcher: what it says, what it waits out, and when it stops. What it does with a log, a tick
// or a dismissal is tested with those.
import file_details
import io
import system
import server/scenarios {
  main_host, read_file, remove_file, set_disk_fault, start_command, wait, write_file,
}
import ../main
import ./machine {
  repaired, save_and_check, save_and_wait, start_watching, stock, with_accident, with_stock,
}
import ./tables { edited, edited_repair, good, sorted }

fn link(target: Str, at: Path) {
  file_details.make_symlink(system.any_path(target), "new link")
  io.rename("new link", at)
}

// The table is in site/shop/data, and in a backup. `current` is a link to site/shop, by way of
// `via`.
fn with_folders(scene: fn()) {
  files: List<(Str, [u8])> = [
    ("site/shop/data/stock.csv", good),
    ("backup/shop/data/stock.csv", good),
  ]
  scenarios.run(main.main, autostart: false, files: files, () => {
    main_host().run_function(() => {
      link("site", "via")
      link("via/shop", "current")
    })

    scene()
  })
}

// Starts watching `path`, does something to the folders, and expects the watcher to stop.
fn expect_watcher_stops(path: Str, settle: Str, change: fn()) {
  watcher = start_command("watch {path} --settle {settle}")
  wait(7300ms)
  expect watcher.wait_for_exit(0s) is none
  main_host().run_function(change)
  expect watcher.wait_for_exit(5s) == 2 and watcher.stderr().contains("folder was moved or removed")
}

test "the watcher raises each alarm once, and keeps the repair current" with scenarios {
  with_stock(() => {
    watcher = start_watching()
    save_and_wait(sorted)
    expect read_file(repaired) == good
    save_and_wait(edited)
    expect read_file(repaired) == edited_repair
    save_and_wait(edited_repair)
    expect read_file(repaired) is none and watcher.stderr() == ""
    save_and_wait(edited_repair.replace("25\n", "20\n"))
    save_and_wait(edited_repair.replace("25\n", "13\n"))
    expect watcher.stdout()
        .lines()
        .filter(line => line.contains("stock.csv:") or line.contains("ALARM"))
      == [
        "stock.csv: nothing to repair.",
        "ALARM in stock.csv",
        "stock.csv: 4 cells to repair, listed in stock.csv.alarm.txt.",
        "stock.csv: 3 cells to repair, listed in stock.csv.alarm.txt.",
        "stock.csv: 1 cell to check, listed in stock.csv.checklist.txt.",
        "stock.csv: nothing to repair.",
        "stock.csv: 1 cell to check, listed in stock.csv.checklist.txt.",
        "stock.csv: nothing to repair.",
      ]
    watcher.signal(:kill)
  })
}

test "a save isn't judged until it has settled" with scenarios {
  with_accident(() => {
    watcher = start_watching()
    remove_file(stock)
    for size in 0..edited.size by 10 {
      wait(1s)
      write_file(stock, edited.first_bytes(size))
    }

    save_and_wait(edited)
    expect read_file(repaired) == edited_repair and watcher.stderr() == ""
    watcher.signal(:kill)
  })
}

test "the watcher outlasts a table that's missing or unreadable, and says so once" with scenarios {
  with_accident(() => {
    watcher = start_watching()
    remove_file(stock)
    wait(30s)
    save_and_wait("code,\"fab")
    save_and_wait(edited)
    expect read_file(repaired) == edited_repair and watcher.stderr().lines().size == 2
    watcher.signal(:kill)
  })
}

test "the alarm is raised on a full disk, and the repair is written when there's room"
    with scenarios {
  with_stock(() => {
    watcher = start_watching()
    write_file(stock, sorted)
    set_disk_fault(:full)
    wait(30s)
    expect watcher.stdout().contains("ALARM") and watcher.stderr().lines().size == 1
    set_disk_fault(:ok)
    wait(10s)
    expect read_file(repaired) == good and watcher.stdout().count("ALARM") == 1
    watcher.signal(:kill)
  })
}

test "an accident while the watcher was stopped is found, and an open one is told again"
    with scenarios {
  with_stock(() => {
    start_watching().signal(:term)
    for (contents, expected) in [(sorted, good), (edited, edited_repair)] {
      save_and_wait(contents)
      watcher = start_watching()
      expect watcher.stdout().contains("Accident 1,") and read_file(repaired) == expected
      watcher.signal(:kill)
    }
  })
}

test "two watchers and a check of one table find each accident once" with scenarios {
  with_stock(() => {
    watchers = [start_command("watch {stock}"), start_watching()]
    expect save_and_check(sorted).exit_code == 1 and save_and_check(edited).exit_code == 1
    wait(10s)
    expect read_file(repaired) == edited_repair
      and read_file("shop/stock.repaired.edited-1.csv") is none
    for watcher in watchers {
      expect watcher.stdout().count("Accident") == 1 and watcher.stderr() == ""
      watcher.signal(:kill)
    }
  })
}

test "the watcher stops when a backup takes the place of a folder above the table's"
    with scenarios {
  scenarios.run(main.main, autostart: false, files: [("shop/data/stock.csv", good)], () => {
    expect_watcher_stops("shop/data/stock.csv", "2s", () => {
      io.rename("shop", "old")
      io.make_folders("shop/data")
      io.save("shop/data/stock.csv", sorted)
    })
  })
}

test "the watcher stops whichever folder on the way is moved, however long a save takes to settle"
    with scenarios {
  with_folders(() => {
    (moved, is_restored) = (each("", "/shop", "/shop/data"), each(true, false))
    path = each("site/shop/data/stock.csv", "current/data/stock.csv")
    expect_watcher_stops(path, each("200ms", "1h"), () => {
      io.rename(system.any_path("site{moved}"), "old")
      if is_restored {
        io.rename(system.any_path("backup{moved}"), system.any_path("site{moved}"))
      }
    })
  })
}

test "the watcher stops when any link on the way leads elsewhere" with scenarios {
  with_folders(() => {
    expect_watcher_stops("current/data/stock.csv", each("200ms", "1h"), () => match each(0..3) {
      0 => link("backup/shop", "current")
      1 => link("backup", "via")
      else => io.remove("current")
    })
  })
}

test "the watcher goes on while its path leads to the same folder" with scenarios {
  with_folders(() => {
    watcher = start_command("watch current/data/stock.csv --settle 2500ms")
    wait(5s)
    main_host().run_function(() => {
      io.rename("backup", "site/backup")
      link("site/shop", "current")
    })

    write_file("site/shop/data/stock.csv", sorted)
    wait(2400ms)
    expect not watcher.stdout().contains("ALARM")
    wait(400ms)
    expect watcher.stdout().contains("ALARM") and watcher.exit_code() is none
    watcher.signal(:kill)
  })
}

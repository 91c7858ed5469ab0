// What a run does to its folder, even if the disk fails, another run joins in or the path changes.
import file_details
import io
import sim
import tasks
import server/scenarios { CommandResult, check_concurrent, read_file, run_command, write_file }
import ../main { with_tool }
import ./saved { saved_run }
import ./scenes { brief_shot, handkerchiefs, tea_towel }

test "a run replaces a longer one's frames, and leaves other files alone" with scenarios {
  with_tool(() => {
    write_file("scene.json", handkerchiefs())
    _ = run_command("scene.json --out shot")
    write_file("shot/frame-best.svg", "mine")
    write_file("still.json", handkerchiefs(seconds: 0.0))
    expect run_command("still.json --out shot").exit_code == 0
    expect read_file("shot/frame-0000.svg") is not none and read_file("shot/frame-0001.svg") is none
    expect read_file("shot/timeline.csv")?.count("\n") == 1
    expect read_file("shot/frame-best.svg") == "mine"
  })
}

test "the output never replaces the scene" with scenarios {
  (path, folder) =
    each(("timeline.csv", "."), ("timeline.csv", "./."), ("shot/timeline.csv", "shot"))
  with_tool(() => {
    write_file(path, handkerchiefs())
    expect run_command("{path} --out {folder}") == CommandResult {
      exit_code: 1,
      stderr: "laundry: the output would replace the scene, timeline.csv\n",
    }

    expect read_file(path) == handkerchiefs()
  })
}

test "output that can't be saved exits with 1" with scenarios {
  with_tool(() => {
    write_file("scene.json", handkerchiefs())
    write_file("taken", "")
    result = run_command("scene.json --out taken")
    expect result.exit_code == 1 and result.stderr.contains("taken")
  })
}

test "a folder that ends in /. is that folder, whether or not it exists yet" with scenarios {
  summary = """
    sheet 1 stayed on the line
      peg 1: strength 30 N, peak load 0.346 N, held
      peg 2: strength 30 N, peak load 0.252 N, held
    """

  (folder, ending) = (each("shot", "new/shot", "."), each("/.", "/./", "/./.", "//."))
  with_tool(() => {
    write_file("scene.json", tea_towel(seconds: 0.1))
    write_file("shot/notes.txt", "Keep me.\n")
    expect run_command("scene.json --out plain").exit_code == 0
    for _ in 0..2 {  // The second run replaces the first.
      expect run_command("scene.json --out {folder}{ending}")
        == CommandResult { stdout: "{summary}\n" }
      expect saved_run(folder) == saved_run("plain") and saved_run(folder).frames.size == 3
    }

    expect read_file("shot/notes.txt") == "Keep me.\n"
  })
}

test "whatever fails, a folder that has a timeline holds one whole run" with scenarios {
  with_tool(() => {
    write_file("old.json", brief_shot(last_frame: 2, color: "blue", pegs_hold: false))
    write_file("new.json", brief_shot(last_frame: 1, color: "red", pegs_hold: false))
    expect run_command("old.json --out shot").exit_code == 0
    expect run_command("new.json --out whole").exit_code == 0
    (earlier, whole) = (saved_run("shot"), saved_run("whole"))
    outcome = simulate(() => run_command("new.json --out shot"))
    found = saved_run("shot")
    is_unfinished = outcome.exit_code != 0 and (found.timeline is none or found == earlier)
    expect is_unfinished or found == whole
  })
}

test "two runs that are started together don't mix their frames" with scenarios {
  with_tool(() => {
    write_file("long.json", brief_shot(last_frame: 2, color: "blue", pegs_hold: false))
    write_file("short.json", brief_shot(last_frame: 1, color: "red", pegs_hold: false))
    names = ["long", "short"]
    for name in names {
      expect run_command("{name}.json --out {name}").exit_code == 0
    }

    expect tasks.map(names, name => run_command("{name}.json --out shot").exit_code) == [0, 0]
    expect names.any(name => saved_run(name) == saved_run("shot"))
  })
}

test "wherever one run has got to, another acts as if it came before or after" with scenarios {
  set_time_limit(120s)
  with_tool(() => {
    (first, second) = each((2, 0), (0, 2), (1, 1))
    write_file("first.json", brief_shot(last_frame: first, color: "blue", pegs_hold: false))
    write_file("second.json", brief_shot(last_frame: second, color: "red", pegs_hold: false))
    check_concurrent("first.json --out shot", "second.json --out shot")
  })
}

// Does something to the machine's files, as the animator might.
fn by_hand(change: fn() fails io.Error) {
  scenarios.main_host().run_function(() => change() catch e { panic("{e}") })
}

// Makes the path `current` lead to the folder `other`, and leaves the one that it led to at
// `first`.
fn switch_folders(is_link: Bool) {
  by_hand(() => {
    if is_link {
      io.remove("current")
      file_details.make_symlink("other", "current")
    } else {
      io.rename("current", "first")
      io.rename("other", "current")
    }
  })
}

test "whenever its path is switched, a run changes one folder, and leaves it whole" with scenarios {
  set_time_limit(120s)
  (is_link, operation) = (each(true, false), each(1..=90))
  with_tool(() => {
    write_file("blue.json", brief_shot(last_frame: 1, color: "blue", pegs_hold: true))
    write_file("green.json", brief_shot(last_frame: 3, color: "green", pegs_hold: true))
    write_file("red.json", brief_shot(last_frame: 2, color: "red", pegs_hold: true))
    for run in ["blue.json -o first", "green.json -o other", "red.json --loop -o whole"] {
      expect run_command(run).exit_code == 0
    }

    (earlier, kept, whole) = (saved_run("first"), saved_run("other"), saved_run("whole"))
    by_hand(() => {
      if is_link {
        file_details.make_symlink("first", "current")
      } else {
        io.rename("first", "current")
      }
    })

    (outcome, at_switch) = sim.pause_at_file_operation(
      operation,
      1m,
      () => run_command("red.json --loop --out current"),
      _ => {
        switch_folders(is_link)
        saved_run("first")
      },
    )

    if operation == 90 { expect at_switch is none }  // So no operation was left out.
    has_begun = (at_switch else return) != earlier
    found = (saved_run("first"), saved_run(if is_link { "other" } else { "current" }))
    if has_begun {
      expect outcome.exit_code == 0 and found == (whole, kept)
    } else if outcome.exit_code == 0 {
      expect found == (whole, kept) or found == (earlier, whole)
    } else {
      expect outcome.exit_code == 1 and outcome.stderr.contains("current")
      expect found == (earlier, kept)
    }
  })
}

test "a run whose folder is switched while it waits its turn changes neither" with scenarios {
  with_tool(() => {
    write_file("blue.json", brief_shot(last_frame: 1, color: "blue", pegs_hold: true))
    write_file("green.json", brief_shot(last_frame: 3, color: "green", pegs_hold: true))
    expect run_command("blue.json --out current").exit_code == 0
    expect run_command("green.json --out other").exit_code == 0
    before = (saved_run("current"), saved_run("other"))
    var waiting = List<scenarios.HostProcess>()
    by_hand(() => {
      _lock = io.lock("current/")
      waiting.push(scenarios.start_command("blue.json --seed 9 --out current"))
      scenarios.wait(1s)
      switch_folders(is_link: false)
    })

    expect waiting[0].wait_for_exit(1m) == 1 and waiting[0].stderr().contains("current")
    expect (saved_run("first"), saved_run("current")) == before
  })
}

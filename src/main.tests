// These tests run the real main on a simulated machine. The scripts in test/ use a real one.
import exec { Script }
import server/scenarios { CommandResult, run_command, start_command, wait, write_file }

with scenarios

fn in_studio(scene: fn()) {
  Exec.only_scripts = true
  Exec.register("tune", Script {})
  Exec.register("record", Script { steps: [:sleep(1m)] })
  scenarios.run(
    main,
    autostart: false,
    settings: ["GEAR_DIR=studio"],
    files: [("studio/setlist.txt", "")],
    scene,
  )
}

test "status lists the lock files, and nothing else" {
  in_studio(() => {
    write_file("studio/gong.lock", "")
    expect run_command("status") == CommandResult { stdout: "gong: free\n" }
  })
}

test "a mistyped folder is an error" {
  in_studio(() => {
    expect run_command("status --dir stduio")
      == CommandResult { exit_code: 74, stderr: "gear: \"stduio\": no such file or folder\n" }
  })
}

test "the command gets its arguments untouched, and gives the exit code" {
  in_studio(() => {
    Exec.register("mix", Script { code: 3 })
    expect run_command("run gong -- mix --as -- -d") == CommandResult { exit_code: 3 }
    expect Exec.calls == [["mix", "--as", "--", "-d"]]
    expect run_command("status").stdout == "gong: free\n"
  })
}

test "a session is told who has its gear, and doesn't start" {
  in_studio(() => {
    _ = start_command("run --as Ayu Gong recorder -- record")
    wait(5s)
    budi = run_command("run drum gong -- tune")
    expect budi.exit_code == 75 and budi.stderr.contains("gong is held by Ayu (pid ")
    expect Exec.calls == [["record"]]
    expect run_command("run drum -- tune") == CommandResult {}
  })
}

test "a mistake in the command line locks nothing and runs nothing" {
  in_studio(() => {
    arguments =
      each("run", "run gong", "run gong tune", "run gong --", "run -- tune", "run a/b -- tune")
    expect run_command(arguments).exit_code == 2
    expect run_command("run gong -- recrod") == CommandResult {
      exit_code: 127,
      stderr: "gear: can't run recrod: no such file or folder\n",
    }

    expect Exec.calls.is_empty() and run_command("status").stdout == ""
  })
}

// These tests run the real main on a simulated machine. The scripts in test/ use a real one.
import server/scenarios { CommandResult, run_command, write_file }

fn in_studio(scene: fn()) {
  scenarios.run(
    main,
    autostart: false,
    settings: ["GEAR_DIR=studio"],
    files: [("studio/setlist.txt", "")],
    scene,
  )
}

test "status lists the lock files, and nothing else" with scenarios {
  in_studio(() => {
    write_file("studio/gong.lock", "")
    expect run_command("status") == CommandResult { stdout: "gong: free\n" }
  })
}

test "a mistyped folder is an error" with scenarios {
  in_studio(() => {
    expect run_command("status --dir stduio")
      == CommandResult { exit_code: 74, stderr: "gear: \"stduio\": no such file or folder\n" }
  })
}

// These tests run the real main on a simulated machine.
import server/scenarios { CommandResult, run_command, write_file }

fn refusal(exit_code: u8, message: Str) -> CommandResult {
  CommandResult { exit_code, stderr: "clinic-van: {message}\n" }
}

test "a missing or mistaken file is named" with scenarios {
  scenarios.run(main, autostart: false, () => {
    expect run_command("van.json mounts.csv") == refusal(2, `"van.json": no such file or folder`)
    write_file("van.json", `{}`)
    expect run_command("van.json mounts.csv") == refusal(2, `van.json: "van": is needed`)
  })
}

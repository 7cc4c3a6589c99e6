// These tests run the real main on a simulated machine. So do those in command/, which go by
// subject and use the helpers here.
import server/scenarios { CommandResult, run_command, write_file }
import ./input_files { catalog_of }

const van: Str = embed "../test/short.json"
const mounts: Str = embed "../test/short.csv"

// Runs `scene` with these as van.json and mounts.csv.
fn with_files(entered: Str, catalog: Str, scene: fn()) {
  files = [("van.json", entered.bytes), ("mounts.csv", catalog.bytes)]
  scenarios.run(main, autostart: false, files: files, scene)
}

fn refusal(exit_code: u8, message: Str) -> CommandResult {
  CommandResult { exit_code, stderr: "clinic-van: {message}\n" }
}

const fine_step = "--step-us 100"

pub fn expect_plan(entered: Str, catalog: Str, printed: Str, options: Str = fine_step) {
  expect_result(entered, catalog, options, CommandResult { stdout: printed })
}

pub fn expect_refusal(
  entered: Str,
  catalog: Str,
  exit_code: u8,
  message: Str,
  options: Str = fine_step,
) {
  expect_result(entered, catalog, options, refusal(exit_code, message))
}

fn expect_result(entered: Str, catalog: Str, options: Str, expected: CommandResult) {
  with_files(entered, catalog, () => {
    expect run_command("van.json mounts.csv {options}") == expected
  })
}

test "the command prints the mounts and a card for each route" with scenarios {
  expected = """
    MOUNTS, with the worst that they meet at the cards' speeds
    Instrument  Mounts          Price  Shock (g)  Load (kg)   Travel (mm)
    Scope       4 x Big cup  R 800.00  0.76 of 1  4.1 of 20   5.0 of 20
    Fridge      6 x Block    R 120.00  2.12 of 3  15.6 of 30  3.8 of 4
    Total                    R 920.00

    SPEED CARD: North, 2.52 km in 5 min
    From km  Stretch    Limit  Drive at  Notes
       0.00  Tar           33   33 km/h
       2.50  Washboard     60   60 km/h  Avoid 18-39. Wheels leave the ground.

    SPEED CARD: South, 0.01 km in 1 min
    From km  Stretch  Limit  Drive at  Notes
       0.00  Drift       40   20 km/h  Avoid 12-15. Wheels leave the ground. At 25, Scope is shaken too hard.

    The pitch inertia was estimated, so these speeds may not be safe for the real van.
    Simulated in steps of 785 microseconds.

    """
  with_files(van, mounts, () => {
    expect run_command("van.json mounts.csv") == CommandResult { stdout: expected }
  })
}

test "a time step that's too coarse for the stiffest mount is refused" with scenarios {
  with_files(van, mounts, () => {
    reason = "is too coarse for mount Block under Scope. Use 785 or less."
    expect run_command("van.json mounts.csv --step-us 786")
      == refusal(2, "a time step of 786 microseconds {reason}")
    expect run_command("van.json mounts.csv --step-us 700").stdout.ends_with("700 microseconds.\n")
    expect run_command("van.json mounts.csv --step-us 0").exit_code == 2
  })
}

test "no card is printed if no plan is safe" with scenarios {
  with_files(van, mounts, () => {
    write_file("mounts.csv", catalog_of(["Weak,4,12,4,16,99"]))
    write_file("van.json", van.replace(`"shock_limit_g": 1`, `"shock_limit_g": 5`))
    reasons = "No mount suits Fridge.\n  On Weak, it overloads its mounts even when parked."
    expect run_command("van.json mounts.csv") == refusal(1, "found no safe plan.\n{reasons}")
  })
}

test "a missing or mistaken file is named" with scenarios {
  with_files(van, mounts, () => {
    expect run_command("bus.json mounts.csv") == refusal(2, `"bus.json": no such file or folder`)
    write_file("mounts.csv", mounts.lines()[0])
    expect run_command("van.json mounts.csv") == refusal(2, "mounts.csv: it lists no mounts")
    write_file("van.json", `{}`)
    expect run_command("van.json mounts.csv") == refusal(2, `van.json: "van": is needed`)
  })
}

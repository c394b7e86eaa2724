// Runs the real main on a simulated machine, for the tests that check its whole output.
import server/scenarios { CommandResult, run_command }
import ./main

pub const header = "date,home,away,home_score,away_score\n"

// The machine has one file, "in", with a single match.
pub fn with_tool(scene: fn()) {
  one_match = header + "2000-01-01,A,B,1,0\n"
  scenarios.run(main.main, autostart: false, files: [("in", one_match)], scene)
}

// Checks that the command succeeds, and writes just this.
pub fn check_output(input: Str, output: Str, options: Str = "") {
  with_tool(() => {
    expect run_command(options, input: input) == CommandResult { stdout: output }
  })
}

// JSON without its indentation and line breaks.
pub fn compact(json_text: Str) -> Text {
  json_text.lines().map(line => line.trim()).join("").replace(`": `, `":`)
}

// Checks the whole output of `--json`, which is given in compact pieces.
pub fn check_json(input: Str, pieces: [Text], options: Str = "") {
  with_tool(() => {
    expect compact(run_command("--json {options}", input: input).stdout) == pieces.join("")
  })
}

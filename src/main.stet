// brackets [OPTIONS] [FILE]
//
// Reads a flat list of matches, and writes the structure of each tournament in it.
import cli
import io
import json
import system
import ./display
import ./editions { BreakDays }
import ./matches
import ./recovery
import ./standings { WinPoints }

// Recovers groups, knockout rounds and advancement links from a CSV list of matches.
data Options {
  file: cli.FileOrDash?,
  json: Bool,                                           // write JSON, for a site to draw from
  break_days: BreakDays = recovery.default_break_days,  // a break of over N days ends a tournament
  win_points: WinPoints = recovery.default_win_points,  // a win in a group earns N points
  away_goals: Bool,                                     // away goals count double in a level tie
}

Options is cli.Cli { file as "FILE" }

fn complain(exit_code: u8, message: Str) -> u8 {
  io.report(exit_code, "brackets: {system.unquoted_line(message)}")
}

fn main() -> u8 {
  options = cli.read<Options>("brackets") catch e { return cli.report(e) }
  input = io.reader_or_stdin(options.file?.path()).read_all() catch e { return complain(2, "{e}") }
  played = matches.from_csv(input) catch e {
    for problem in e.problems { _ = complain(1, problem) }
    return 1
  }

  rules = recovery.Rules {
    break_days: options.break_days,
    win_points: options.win_points,
    away_goals: options.away_goals,
  }

  found = recovery.recover(played, rules)
  output = if options.json {
    json.pretty(json.encode(found)) + "\n"
  } else {
    display.to_text(found)
  }

  io.with_stdout(add => add(output)) catch e {
    return complain(3, "the output is incomplete: {e.text()}")
  }

  0
}

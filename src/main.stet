// holiday-cover ROSTER [--agreed FILE] [--stays]
import cli
import io
import system
import ./agreed { Entry }
import ./old_module { OldModule }
import ./plan { Plan }
import ./planner
import ./problem { Problem }
import ./report
import ./roster { Roster }
import ./roster_file
import ./standing
import ./trips { trips_of }

// Finds temporary homes for guide dog puppies, with few handovers.
data Options {
  roster_file: cli.File,   // a JSON file of puppies and hosts
  agreed_file: cli.File?,  // keep the stays in this file, which --stays printed
  stays: Bool,             // print the whole-stay plan's stays as JSON, instead of the report
}

Options is cli.Cli { roster_file as "ROSTER", agreed_file as "--agreed FILE" }

data OldPlanBrokeRules {}

fn plan_and_report(school: Roster, entries: List<Entry>?, only_stays: Bool) -> Text {
  proved require if entries is some(all) { agreed.repeat_no_night(all) }

  var to_solve = Problem.from_roster(school)
  verdicts = entries.map(all => standing.judge(school, edit to_solve, all))
  old_routes = OldModule.place_night_by_night(school, trips_of(school), to_solve.standing)
  night_by_night = Plan.checked(to_solve, old_routes) else fail OldPlanBrokeRules {}
  whole_stays = planner.plan_whole_stays(night_by_night)
  if only_stays { return report.saved_stays(school, whole_stays.plan) }
  report.comparison(school, night_by_night, whole_stays, verdicts)
}

fn report_error(exit_code: u8, message: Str) -> u8 {
  io.report(exit_code, "holiday-cover: {system.unquoted_line(message)}")
}

fn main() -> u8 {
  // If a second --agreed replaced the first, that file's promises would be dropped without a word.
  options = cli.read<Options>("holiday-cover", reject_repeats: true) catch e {
    return cli.report(e)
  }

  source = io.read(options.roster_file.path()) catch e { return report_error(2, "{e}") }
  school = roster_file.parse(source) catch e { return report_error(1, e.message) }
  entries = options.agreed_file.map(file => agreed.parse(io.read(file.path()))) catch e {
    return match e {
      io.Error(unreadable) => report_error(2, "{unreadable}")
      agreed.InvalidStays(mistake) => report_error(1, "in the agreed stays: {mistake.message}")
    }
  }

  output = plan_and_report(school, entries, options.stays) catch OldPlanBrokeRules(_) {
    return report_error(3, "the old module's plan breaks a rule, so nothing was planned")
  }

  io.write_stdout(output) catch e { return report_error(3, "the output is incomplete: {e}") }
  0
}

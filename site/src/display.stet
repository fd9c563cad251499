// The figures that several views read, and which timetable the clocks show.
import ./rules/checks
import ./rules/limits
import ./rules/promises
import ./rules/report { Version }
import ./workspace

var chosen_version = Version.proposed

pub live outcomes = report.outcomes(workspace.plan)
pub live promised = promises.tally(workspace.network, workspace.plan.timetable())
pub live mistake = checks.entry_mistake(workspace.kept.network)
pub live version = if workspace.has_proposal { @chosen_version } else { Version.today }

pub live timetable = match @version {
  :today => limits.todays_timetable(workspace.network)
  :proposed => workspace.plan.timetable()
}

pub fn show(version: Version) { @chosen_version = version }

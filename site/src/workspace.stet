// The plan that's being worked on, and what the page derives from it.
import ./rules/limits
import ./rules/plan { Plan }
import ./rules/report { Version }
import ./rules/sample

pub var kept = Plan(sample.sample_network())

// What a search has found so far. It's shown in place of the plan, and isn't kept until it's done.
var trial: Plan? = none
var chosen_version = Version.proposed

pub live plan = @trial else @kept
pub live network = @plan.network
pub live has_proposal = @plan.proposal is not none
pub live outcomes = report.outcomes(@plan)

// The timetable that the clocks show.
pub live version = if @has_proposal { @chosen_version } else { Version.today }

pub live timetable = if @version == :today {
  limits.todays_timetable(@network)
} else {
  @plan.timetable()
}

pub fn show(version: Version) { @chosen_version = version }

pub fn try_out(take plan: Plan) {
  @trial = plan
  @chosen_version = :proposed
}

pub fn keep_trial() { @kept = @trial.take() else return }

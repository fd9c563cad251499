// The plan that's being worked on, and what the page derives from it.
import ./rules/plan { Plan }
import ./rules/report { Version }
import ./rules/sample

pub var plan = Plan(sample.sample_network())

pub live network = @plan.network
pub live version = Version.today
pub live timetable = @plan.timetable()
pub live outcomes = report.outcomes(@plan)

# Each mistake replaces the text `was` with `now` in a file under site/src. `run` is the stet command
# that then has to fail.

# The first eight to get past the tests weren't written down. These ten are worked back from what
# the tests that were added for them read.

Page: a line that wasn't moved ignores a correction to today's times
  in: rules/plan.stet
  was: if was_moved and limits.may_run
  now: if (was_moved or at >= 0) and limits.may_run
  run: test rules/plan.tests --only correction

Page: the proposal's buses are today's
  in: views/summary.stet
  was: proposed="{limits.buses_needed(@network, @timetable)}"
  now: proposed="{limits.buses_needed(@network, @todays_timetable)}"
  run: test tuning.tests --only "a later return"

Page: the proposal's count at risk is today's
  in: views/summary.stet
  was: proposed="{@proposed.fragile}"
  now: proposed="{@today.fragile}"
  run: test tuning.tests --only "a later return"

Page: those that lose are counted as gaining
  in: views/summary.stet
  was: {@verdicts.gains}
  now: {@verdicts.loses}
  run: test tuning.tests --only "a later return"

Page: those that gain are counted as the same
  in: views/summary.stet
  was: {@verdicts.same}
  now: {@verdicts.gains}
  run: test tuning.tests --only "a later return"

Page: a transfer names the wrong end of its feeder
  in: views/hubs.stet
  was: feeder.origin(transfer.from.direction)
  now: feeder.destination(transfer.from.direction)
  run: test tuning.tests --only "a later return"

Page: a line shows today's buses as the proposal's
  in: views/line_list.stet
  was: text = wording.vehicles(line, proposed)
  now: text = wording.vehicles(line, today)
  run: test tuning.tests --only "a later return"

Page: a line's holds leave out the way back
  in: views/line_list.stet
  was: line.time_held(timing.out) + line.time_held(timing.back)
  now: line.time_held(timing.out)
  run: test tuning.tests --only "a later return"

Page: the steppers show the way out for both directions
  in: views/steppers.stet
  was: trip = timing.trip(direction)
  now: trip = timing.out
  run: test tuning.tests --only "a later return"

Page: the filter for risk looks at today
  in: views/transfer_table.stet
  was: outcome.proposed.is_at_risk(network.delay)
  now: outcome.today.is_at_risk(network.delay)
  run: test views/transfer_table.tests --only filter

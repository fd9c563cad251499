# Each mistake replaces the text `was` with `now` in a file under site/src. `run` is the stet command
# that then has to fail. A title begins with its subject, so `slow/plant_mistakes.py Promises` plants
# just those about promises.

Times: riders arrive in the direction that they leave in
  in: rules/waits.stet
  was: timetable[feeder], from.direction, hub
  now: timetable[feeder], to.direction, hub
  run: prove rules/waits.stet

Times: the walk starts from the wrong platform
  in: rules/network.stet
  was: Footpath.between(hub, off.platform, on.platform)
  now: Footpath.between(hub, max(off.platform, on.platform), on.platform)
  run: prove rules/waits.stet

Times: a held bus's departure is taken for its arrival
  in: rules/line.stet
  was: Pattern { time: call.arrival,
  now: Pattern { time: call.departure,
  run: prove rules/line.stet

Times: the way back has the running times out
  in: rules/line.stet
  was: @legs.reversed().map(leg => leg.back)
  now: @legs.reversed().map(leg => leg.out)
  run: prove rules/line.stet

Times: any stop is a hub
  in: rules/network.stet
  was: stop.place == place)) >= 2
  now: stop.place == place)) >= 1
  run: prove rules/network.stet

Times: a risk needs two broken connections
  in: rules/waits.stet
  was: @failures(delay) > 0
  now: @failures(delay) > 1
  run: prove rules/waits.stet

Figures: a transfer that's the same is said to lose
  in: rules/report.stet
  was: else if @change() > 0
  now: else if @change() >= 0
  run: prove rules/report.stet

Figures: the proposal's buses are today's
  in: views/summary.stet
  was: proposed="{limits.buses_needed(@network, @timetable)}"
  now: proposed="{limits.buses_needed(@network, @todays_timetable)}"
  run: test tuning.tests --only "a later return"

Figures: the proposal's count at risk is today's
  in: views/summary.stet
  was: proposed="{@proposed.fragile}"
  now: proposed="{@today.fragile}"
  run: test tuning.tests --only "a later return"

Figures: transfers that lose are counted as gaining
  in: views/summary.stet
  was: {@verdicts.gains}
  now: {@verdicts.loses}
  run: test tuning.tests --only "a later return"

Figures: transfers that gain are counted as the same
  in: views/summary.stet
  was: {@verdicts.same}
  now: {@verdicts.gains}
  run: test tuning.tests --only "a later return"

Figures: the summary's holds are today's
  in: views/summary.stet
  was: report.minutes_held(@network, @timetable)
  now: report.minutes_held(@network, @todays_timetable)
  run: test tuning.tests --only "by hand"

Figures: a transfer names the wrong end of its feeder
  in: views/hubs.stet
  was: feeder.origin(transfer.from.direction)
  now: feeder.destination(transfer.from.direction)
  run: test tuning.tests --only "a later return"

Figures: a hub's list flags the proposal's risks while today is shown
  in: views/hubs.stet
  was: outcome.under(display.version).is_at_risk
  now: outcome.proposed.is_at_risk
  run: test tuning.tests --only "today shown"

Figures: a hub's list has the proposal's waits while today is shown
  in: views/hubs.stet
  was: outcome.under(display.version).average_wait()
  now: outcome.proposed.average_wait()
  run: test tuning.tests --only "today shown"

Figures: the clock's warnings ignore her delay
  in: views/dial.stet
  was: made.fails_with(network.delay)
  now: made.fails_with(2)
  run: test views/dial.tests

Figures: a line shows today's buses as the proposal's
  in: views/line_list.stet
  was: text = wording.vehicles(line, proposed)
  now: text = wording.vehicles(line, today)
  run: test tuning.tests --only "a later return"

Figures: a line's holds leave out the way back
  in: views/line_list.stet
  was: line.time_held(timing.out) + line.time_held(timing.back)
  now: line.time_held(timing.out)
  run: test tuning.tests --only "a later return"

Figures: the filter for risk looks at today
  in: views/transfer_table.stet
  was: outcome.proposed.is_at_risk(network.delay)
  now: outcome.today.is_at_risk(network.delay)
  run: test views/transfer_table.tests --only filter

Figures: the table's red waits ignore her delay
  in: views/transfer_table.stet
  was: made.fails_with(workspace.network.delay)
  now: made.fails_with(2)
  run: test views/transfer_table.tests

Figures: a wait's tip leaves when the walk ends
  in: views/transfer_table.stet
  was: made.departure()
  now: made.ready()
  run: test views/transfer_table.tests

Figures: the CSV's Today column has the proposal
  in: rules/timetable.stet
  was: wording.minutes_text(entry.today),
  now: wording.minutes_text(entry.proposed else entry.today),
  run: test views/timetable_table.tests

Figures: the CSV's Proposed column has today when there's no proposal
  in: rules/timetable.stet
  was: entry.proposed.map(wording.minutes_text) else ""
  now: wording.minutes_text(entry.proposed else entry.today)
  run: test views/timetable_table.tests

Holds: a timing point may be shortened
  in: rules/limits.stet
  was: shortest: entered, longest: entered
  now: shortest: 0, longest: entered
  run: prove rules/limits.stet

Holds: the longest hold that she enters is ignored
  in: views/settings.stet
  was: max_hold: value
  now: max_hold: max(value, 3)
  run: test views/settings.tests --only "shorter limit"

Holds: a timing point has buttons
  in: views/steppers.stet
  was: if range.has_a_choice() {
  now: if range.longest > 0 {
  run: test tuning.tests --only "no buttons"

Holds: the least fleet leaves out the timing points on the way back
  in: rules/limits.stet
  was: least_held(network, line.today.back))
  now: Trip { start: 0 })
  run: test rules/plan.tests --only "least fleet"

Pins: pinning at today's times pins the proposal's
  in: views/line_list.stet
  was: some(line.today) })
  now: some(workspace.plan.timetable()[workspace.network.position_of(line.id) else 0]) })
  run: test pinning.tests --only "middle of a search"

Pins: pinning the trains moves a pin that she had set
  in: changes.stet
  was: line.kind != :bus and line.pin is none
  now: line.kind != :bus
  run: test pinning.tests --only "pin of hers"

Pins: a moved school service isn't pointed out
  in: rules/report.stet
  was: line.kind != :bus and
  now: line.kind == :train and
  run: test pinning.tests --only "pin of hers"

Pins: discarding names a line that's pinned at today's times
  in: rules/report.stet
  was: limits.resting_timing(line) != line.today
  now: line.pin is not none
  run: test pinning.tests --only discarding

Search: a search doesn't propose its lean start
  in: searching.stet
  was: if start != today {
  now: if start != start {
  run: test searching.tests --only "fit the fleet"

Search: the fewest buses are counted from today's times
  in: searching.stet
  was: limits.leanest_timetable(plan.network)
  now: limits.todays_timetable(plan.network)
  run: test views/settings.tests --only "smaller fleet"

Search: undo during a search also undoes the change before it
  in: workspace.stet
  was: if @is_trying { return drop_trial() }
  now: if @is_trying { drop_trial() }
  run: test searching.tests --only undo

Search: a hidden search waits for its timer
  in: searching.stet
  was: await race(() => await sleep(10ms), () => await until not tab.visible)
  now: await sleep(10ms)
  run: test searching.tests --only "no timer"

Search: a move that's turned down isn't put back
  in: search/moves.stet
  was: { @times[at] = times }
  now: { if at > 0 { @times[at] = times } }
  run: test search/annealing.tests --only "running totals"

Steps: a step by hand changes the fleet
  in: rules/adjusting.stet
  was: edit timing = timetable[at]
  now: var other = network; other.fleet = 9999; plan.revise(other); edit timing = timetable[at]
  run: prove rules/adjusting.stet

Steps: the steppers show the way out for both directions
  in: views/steppers.stet
  was: trip = timing.trip(direction)
  now: trip = timing.out
  run: test tuning.tests --only "a later return"

Promises: a wait counts though the next arrival catches the same departure
  in: rules/promises.stet
  was: filter(wait => wait < meeting.arrivals.headway)
  now: filter(wait => wait <= meeting.arrivals.headway)
  run: prove rules/promises.stet

Promises: the frequencies are blamed without trying every gap
  in: rules/promises.stet
  was: for gap in 0..onward {
  now: for gap in 1..onward {
  run: prove rules/promises.stet

Promises: one pin is enough to call it impossible
  in: rules/promises.stet
  was: if network.joins_pinned_lines(transfer) and not keeps(
  now: if network.lines.any(it => it.pin is not none) and not keeps(
  run: prove rules/promises.stet

Promises: a search's answer needn't keep what's owed
  in: searching.stet
  was: owed = before.owed_promises()
  now: owed = before.owed_promises().filter(it => it.riders > 0)
  run: prove searching.stet

Promises: times that don't fit the fleet are owed their promises
  in: rules/plan.stet
  was: fits = @proposal is not none or limits.is_allowed(@network, start)
  now: fits = @network.fleet >= 0
  run: test tuning.tests --only "owes nothing"

Promises: a drag is judged against the minute before
  in: tuning.stet
  was: adjusted(workspace.kept, line.id, :whole_line, minute - began)
  now: adjusted(workspace.plan, line.id, :whole_line, minute - last.minute)
  run: test tuning.tests --only "may pass through"

Promises: a refused drag leaves the ring where it had got to
  in: tuning.stet
  was:     workspace.drop_trial()
  now:     if not last.is_refused { display.show(:proposed) }
  run: test tuning.tests --only "drag back"

Promises: the search never mends
  in: search/annealing.stet
  was: if @is_mending() { return
  now: if @is_mending() and @steps_taken < 0 { return
  run: test search/annealing.tests --only "several holds"

Promises: the search trades a promise that it owes
  in: search/model.stet
  was: if is_owed { network.transfers.size }
  now: if is_owed { 1 }
  run: test searching.tests --only trade

Promises: the clocks show the proposal's promises while today is shown
  in: views/hubs.stet
  was: meeting={outcome.under(display.version)}
  now: meeting={outcome.proposed}
  run: test views/promise_note.tests --only switch

Promises: the filter for broken promises looks at today
  in: views/transfer_table.stet
  was: promises.keeps(outcome.proposed, promise)
  now: promises.keeps(outcome.today, promise)
  run: test views/promise_note.tests --only filtered

Promises: the summary's promises today are the proposal's
  in: views/summary.stet
  was: promises.tally(@network, @todays_timetable)
  now: promises.tally(@network, @timetable)
  run: test views/promise_note.tests --only "summary counts"

Putting a line back: only the way out is put back
  in: rules/adjusting.stet
  was: timetable[at] = network.lines[at].today
  now: timetable[at].out = network.lines[at].today.out
  run: prove rules/adjusting.stet

Putting a line back: the whole proposal is given up when the fleet can't run what's left
  in: rules/adjusting.stet
  was: if timetable == limits.todays_timetable(network) {
  now: if timetable == limits.todays_timetable(network) or not limits.is_allowed(network, timetable) {
  run: prove rules/adjusting.stet

Putting a line back: the last line is refused when today's times don't fit the fleet
  in: rules/adjusting.stet
  was: if timetable == limits.todays_timetable(network) {
  now: if timetable == limits.todays_timetable(network) and limits.is_allowed(network, timetable) {
  run: test rules/adjusting.tests --only "pinning it"

Putting a line back: it works on the saved plan, and not on what the search has found
  in: changes.stet
  was: with_line_put_back(workspace.plan, line.id)
  now: with_line_put_back(workspace.kept, line.id)
  run: test putting_back.tests --only "ends a search"

Putting a line back: the message's first figure is from before the search
  in: changes.stet
  was: before = copy workspace.plan
  now: before = copy workspace.kept
  run: test putting_back.tests --only "ends a search"

Putting a line back: a refusal leaves the search running
  in: changes.stet
  was: if not workspace.keep(workspace.plan) { return none }
  now: if workspace.network.lines.is_empty() { return none }
  run: test putting_back.tests --only "ends a search"

Putting a line back: the button overlooks the holds
  in: views/line_list.stet
  was: or timing == line.today}
  now: or (timing.out.start, timing.back.start) == (line.today.out.start, line.today.back.start)}
  run: test putting_back.tests --only "only change is a hold"

Edits: a line that wasn't moved ignores a correction to today's times
  in: rules/plan.stet
  was: if was_moved and limits.may_run
  now: if (was_moved or at >= 0) and limits.may_run
  run: test rules/plan.tests --only correction

Edits: a correction to a line drops its proposed times
  in: rules/plan.stet
  was: if was_moved and limits.may_run
  now: if was_moved and before.legs == line.legs and limits.may_run
  run: test rules/plan.tests

Edits: a removed line leaves its transfers
  in: rules/network.stet
  was: @transfers.filter(transfer => @serves(transfer))
  now: @transfers.filter(transfer => transfer.riders > 0)
  run: prove rules/network.stet

Edits: renaming a hub drops the pins
  in: rules/renaming.stet
  was: pin: line.pin.map(pin => @timing(pin)),
  now: pin: none,
  run: prove rules/renaming.stet

Edits: saving a line drops a pin that isn't at today's times
  in: rules/line_draft.stet
  was: line.pin = if pin == before.today { line.today } else { line.carried(before, pin) }
  now: line.pin = if pin == before.today { some(line.today) } else { none }
  run: test rules/line_draft.tests

Forms: a line's form loses its holds on the way out
  in: rules/line_draft.stet
  was: hold_out: line.today.out.holds.get(stop.place),
  now: hold_out: none,
  run: test rules/line_draft.tests

Forms: a line's form ignores the turnaround that's typed
  in: views/line_editor.stet
  was: value={edit @draft.turnaround}
  now: value={edit @draft.start_back}
  run: test views/line_editor.tests

Forms: editing a transfer adds a second one
  in: rules/transfer_draft.stet
  was: TransferDraft { id, hub, riders }
  now: TransferDraft { id: id + 100, hub, riders }
  run: test views/transfer_editor.tests

Forms: a shorter walk gets no warning
  in: rules/transfer_draft.stet
  was: if typed == entered {
  now: if typed <= entered {
  run: prove rules/transfer_draft.stet

Forms: a walk that's unchanged gets a warning
  in: rules/transfer_draft.stet
  was: if typed == entered {
  now: if typed == entered and @id is not none {
  run: prove rules/transfer_draft.stet

Forms: only a new transfer's form warns of the walk
  in: views/transfer_editor.stet
  was: is some((was, now)) {
  now: is some((was, now)) and first_draft.id is none {
  run: test views/transfer_editor.tests --only "warned of"

Forms: a transfer's form saves over another tab's change with no warning
  in: views/transfer_editor.stet
  was: may_overwrite={true}
  now: may_overwrite={false}
  run: test other_tabs.tests --only "warns once"

Forms: renaming a hub warns of a change that it can't overwrite
  in: views/hub_name.stet
  was: may_overwrite={false}
  now: may_overwrite={true}
  run: test other_tabs.tests --only "no warning"

Files: a dropped proposal in a file isn't mentioned
  in: files.stet
  was: if not opened.is_proposal_left_out() {
  now: if opened.network.fleet >= 0 {
  run: test files.tests

Files: a file's pin isn't tidied
  in: rules/document.stet
  was: line.pin.map(pinned => line.tidied(pinned))
  now: line.pin.map(pinned => pinned)
  run: test rules/document.tests

Files: a stray hold on the way back is dropped
  in: rules/line.stet
  was: (timing.out.holds.keys() + timing.back.holds.keys())
  now: timing.out.holds.keys()
  run: prove rules/line.stet

Files: a stray hold in a pin is dropped
  in: rules/document.stet
  was: (line.pin, "its pin"),
  now: (none, "its pin"),
  run: prove rules/document.stet

Files: a file is tidied before its holds are checked
  in: rules/document.stet
  was: if written.stray_hold() is
  now: if document.stray_hold() is
  run: prove rules/document.stet

Storage: a saved plan isn't checked
  in: rules/document.stet
  was: if checks.flaw_in(document.network) is none {
  now: if document.network.fleet >= 0 {
  run: test store.tests

Keeping still: a step's button isn't anchored
  in: views/steppers.stet
  was: class.hold={is_hold} on.pointerdown={steady.anchor(event)}>
  now: class.hold={is_hold} on.dblclick={steady.anchor(event)}>
  run: test views/steady.tests --only "comes and goes"

Keeping still: a button is let go before its click has changed anything
  in: views/steady.stet
  was: await sleep(time_to_settle)
  now: _ = time_to_settle
  run: test views/steady.tests --only "ends a search"

Keeping still: a pane that's at its top is given no room
  in: views/steady.stet
  was: "{scroll - wanted}px"
  now: "0px"
  run: test views/steady.tests --only "cost her the proposal"

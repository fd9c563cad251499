# Bus Connection Tuner

A web page for a transport planner whose lines keep just missing each other. It chooses each line's starting minutes and short holds at hubs, to shorten the transfers at every hub at once, within her fleet. It has no server, and saves the plan in the browser.

It's written in Stet, whose pages are experimental. It has only been tried in Chromium.

    stet run --watch        # serves it at http://127.0.0.1:8080, and needs Node 22.15 or later
    stet test --scripts     # runs the tests
    stet prove              # proves the claims
    slow/plant_mistakes.py  # checks that the tests and proofs catch mistakes, in about 15 minutes
    slow/hidden_search.py   # times long searches in a hidden tab, in about 3 minutes
    stet release            # writes the site to site/dist

## Using it

It opens on a made-up city. Each hub is a clock face with a ring for each line. Pick a transfer under a clock to see its walk in gray and its wait in yellow. Its two rings stand out, each with its line's name.

1. Press **Find better times**. Each transfer then says what it gains or loses, and a red **!** marks one that a small delay would break.
2. **Pin** the trains, the school services or any other line, and search again.
3. To tune by hand, drag a ring, or open a line in the list and step it a minute at a time. **Back to today's times** there gives up that line's move.
4. To **promise** a connection, edit its transfer and enter a least or a longest wait.
5. Download the result from **Timetable**, or the whole plan from **More**.

For your own network, choose **More → Start a new network**. Add the lines, then the transfers at each hub, and enter your fleet. The last 100 changes can be undone, until the page is reloaded or another tab saves. The browser keeps one plan, and the page asks before it replaces yours.

## The rules, and what's proved

The rules below are proved, apart from what each says is only tested. Two gaps apply to them all:

- **The proofs cover the rules, and not the screen.** It's only tested that each button and field reaches the right rule, that its result is saved, and that the right figure or message is shown. So is the CSV.
- **They start from the numbers in the plan.** It's only tested that a line's stops and times are saved as she typed them, and that a file's text is decoded as it's written.

site/src/rules/defined.stet says what the claims mean by a time, a hub or a walk. What's proved of a search, a step or a drag on the page rests on Stet's model of a page, which is experimental. A claim says nothing about a call that panics, as on running out of memory.

### Times and waits

- **A connection counts only when the walk fits.** Each arrival is matched with the first departure that its riders can reach after the walk between those two platforms, including across the top of the hour.
- **Every line keeps its frequency.** Its times at each stop repeat evenly round the hour, and follow from its running times and holds. The timetable has those times, and has no proposed time until there's a proposal.
- **Every line keeps its turnaround.** A vehicle stands at least that long at each end, and takes the first trip back after that. The count of vehicles is just what that round trip needs, holds included.
- **A transfer gains or loses** just when its average wait is shorter or longer than today's. It's at risk just when the delay would make riders miss a departure that they catch when on time.
- **The totals count each transfer once.** They add up the riders, the waiting and the time held aboard. Dividing them for the overall average is only tested.

### Proposals

- **No proposal needs more buses than the fleet,** whether it comes from a search, a step, a drag, an edit or a file, and whatever is promised.
- **No proposal moves a pinned line.** On the other lines, none needs another train or changes a train's holds. Holds away from hubs are exactly today's, and any hold that's longer than today's is within the limit.
- **A search is refused for want of buses only if no timetable fits** the fleet, the pins and the rules on holds. The least fleet that the page then names is only tested.
- **A search, a step or a drag changes nothing that she entered,** such as a frequency, a turnaround, a pin or the fleet.
- **A step moves just what she asked,** by as much as she asked. The first step of a proposal also puts pinned lines at their pins. That a step which fits isn't refused is only tested.
- **A line that's put back has exactly today's starts and holds.** No other line moves, and nothing that she entered changes. The proposal ends just when every line is then at today's times. It's refused only if the line is pinned, or the fleet couldn't run the proposal that's left. That it ends a search is only tested.

### Promised waits

- **A promise is called kept just when every wait that counts is in its range.** Promises, below, says which waits count. The waits that are listed for a broken one, and the counts of kept and broken promises, follow the same rule.
- **No search, step or drag breaks a promise that's kept where it sets out,** if those times fit the fleet. That's checked on every timetable before it's shown or saved, and the check is proved. No other promise stops a step. That a drag is judged from where it began is only tested.
- **A promise is called impossible only when no timetable keeps it.** If the frequencies are blamed, no times at all do. If the pins are, both lines are pinned at times that break it, and two such pins are never overlooked. That the frequencies are named whenever they rule it out is only tested.
- **The promises that a change is said to break** are just those that were kept before it and are broken after. That saving a promise moves no proposed time is only tested.

### Edits and files

- **If the proposal outlasts an edit,** each unpinned bus that was tuned keeps its starts, and an unpinned line's hold that was left as today's is still today's. The rest isn't proved: that the proposal is lost only when the fleet can't run what's left, that a line which wasn't tuned stays at today's starts, and what becomes of a tuned hold or a tuned train.
- **An edit names each tuned, unpinned line that it changes,** whether in a start, or in a hold at a stop that the line still passes under the same name. That it names no others is only tested.
- **Editing a pinned line keeps its pin.** A pin at today's times follows her corrections. Any other keeps its starts, and its holds that were left as today's follow her corrections.
- **The forms save** a line's kind, frequency and turnaround, and a transfer's services, riders, walk and promise, as she typed them. Adding, replacing or removing a line or a transfer leaves the fleet and the other limits alone.
- **Saving a transfer replaces no walk but the one that the form warns of,** and that warning has the walk's old and new minutes. It's for a valid walk that differs from the one entered for those platforms, whether she's adding a transfer or editing one. That it's in view before she saves is only tested.
- **Renaming a hub** keeps the limits, the transfers' riders and promises, and each line's frequency, turnaround, pin and times. It never loses the proposal or moves its times. That the walks follow the name, and which names are refused, are only tested.
- **A plan never has a transfer that its lines don't serve.** Nor has it two lines or two transfers with one id, a line that calls at a place twice, or a walk with two times. Each edit is proved to keep that so. A file, a saved plan and the sample are checked as they're opened, and the check is proved.
- **A file that opens has just the holds that were written in it,** in today's times, the pins and the proposal, and each is at one of its line's stops between its ends. A proposal that breaks the limits is then left out whole, and the page says so. That the reason for a refusal names the line and the place is only tested.
- **Neither a file nor a form can list a transfer twice, or give two lines one name.** That a file is also refused for a blank name or a stop that's spelled in two ways is only tested, as is that a good file or form is accepted.

### What isn't proved

**The search isn't proved to find the best timetable.** It's simulated annealing, so searching again can find a better one. It sets out from the proposal, or from today's times with pinned lines at their pins, or from the timetable with the fewest buses if those don't fit the fleet. So a pin or a small fleet can make its proposal worse for riders than today.

Each timetable that it finds is checked against the rules above. One that passes is taken if it keeps more promises than the best so far, or as many at a lower cost to riders, or at the same cost with fewer buses beyond today's. A worse one is never taken. One transfer's cost and one line's holds are proved, and adding them up is only tested.

Tests compare the search with trying every timetable of a two-line network, with promises and without, and check that each change that it proposes is needed. These were measured on made-up networks:

- In Chromium, 30 lines took about 15 seconds, and 100 took over a minute. Both were quicker in a hidden tab. It can be stopped early.
- On 30 lines, runs differed by up to about 2% in cost.
- On a dozen lines with ten promises that could all be kept, it kept them all in 1,399 runs of 1,400, and took about a fifth longer than with none.
- With tight promises, runs cost riders up to 3% more than a known timetable on average, and a third more at worst, so it's worth searching again.

**These are only tested too,** mostly against a small network that's worked out by hand: storage, undo, keeping a button or a clock under the pointer, searching in a hidden tab, working in two tabs, asking before work is lost, and which promises a form or a file is refused for. The count of buses is also compared with a simulated depot, and a plan is saved and opened again after each of a generated run of edits. slow/mistakes.txt lists the mistakes that have been planted, each with the test or proof that catches it.

**Two faults from REVIEWS.md are still there.** **Stop searching** starts a new search if she has just typed in a field. And when pinning the trains and school services costs her the proposal, and no timetable then fits the fleet, the page says only the second. Undo brings the proposal back.

## Promises

A transfer's form takes a least and a longest wait, in whole minutes from 0 to 59. A blank sets no limit on that side, and two blanks mean no promise. Promises are saved, downloaded and undone with the plan, and an older plan opens with none.

- **A promise is kept when every wait that counts is in its range,** ends included. Where several arrivals are matched with one departure, only the last of them counts. Riders make no difference, even 0.
- **The fleet, the pins and the rules on holds come before a promise.**
- **A search, a step or a drag keeps every promise that's kept where it sets out.** That's the proposal, or else today's times with pinned lines at their pins. If those times don't fit the fleet, it owes them nothing.
- **Beyond that, a search keeps as many as it can,** and only then lowers the cost to riders. It still moves a train only as a whole, so a promise that needs one direction of a train moved takes a step by hand.
- **A step or a drag that would break one is refused,** and the page names the transfer. A drag is judged against where it began. While the pointer is at a minute that would break one, the ring is back where it began, so letting go there changes nothing. She can drag on to a minute that keeps it.
- **A promise never blocks an edit, a pin, a discard or a file,** and never costs her the proposal or moves its times. The page names each kept promise that an edit, a pin or a discard breaks.
- **The clocks follow the Today and Proposed switch,** and the summary counts both. Transfers, the advice and those messages go by the proposal, or by today's times if there's none.
- **A broken promise shows the waits that count.** The page says that no times can keep it only if the two frequencies rule it out, or both lines are pinned at times that break it. If both are so, it names the frequencies, since unpinning wouldn't help.

## Putting a line back

**Back to today's times** gives one line today's starts and holds, in both directions, and leaves the rest of the proposal. It doesn't pin the line. It's disabled while the line is pinned, or is at today's times already.

- **The page says what the move was worth,** in the summary's rider-minutes of waiting, and the clocks switch to Proposed. It's saved at once, and is one step to undo.
- **Once every line is at today's times, there's no proposal,** even if those times need more buses than the fleet.
- **During a search, it ends the search,** and works on the best times found so far. One undo brings those back.
- **It's refused if the proposal that's left would need more buses than the fleet,** as when another line has taken the bus that this one saved. The page says how many it would need. A search still ends there, and keeps what it had found.
- **A promise doesn't block it.** The page names each kept promise that it breaks.

## Its other rules

The brief leaves these open, and the owner has settled them.

- **The page chooses holds at hubs only.** A hold that she entered anywhere else is a timing point or a change of driver. The line's list shows it, and only Edit line changes it. At a hub, a bus's hold may be kept, shortened, or lengthened within the limit.
- **The fleet is one pool, and the search may use all of it.** A proposal may move a bus from one line to another, or use a spare one. To prevent that, she can enter a smaller fleet or pin a line. School services count toward it, and trains don't. A bus stays on one line all day.
- **One hour repeats.** A line runs out and back along the same stops, every 5, 6, 10, 12, 15, 20, 30 or 60 minutes. There are no loops or branches, and a line has one platform at each stop.
- **A wait begins after the walk.** Someone who reaches the platform in the minute of a departure catches it. A transfer's riders are spread evenly over the arrivals.
- **A delay makes only the arrival late.** The other line doesn't wait for it.
- **The search lowers the minutes that riders lose** to waiting, to being held aboard, and to missed connections on the share of trips that's expected to be late. So it often leaves a minute or two in hand, and one transfer may lose so that busier ones gain. Where riders lose the same, it prefers no more buses than today, and then the fewest changed starts and holds. It ends by putting back any line, direction or hold whose change helps nobody and keeps no promise.
- **A search goes on while she's in another tab,** and saves its proposal when it ends. A browser that freezes the whole tab pauses it until she's back, and one that discards the tab loses it. A phone may do either, and Chrome's Energy Saver may freeze a busy tab after five minutes.
- **A search isn't sure to use the fewest buses** among timetables that cost riders the same.
- **Undo during a search drops what it had found,** with no redo.
- **A pin holds a line at today's times,** or where it is now with "Pin at these times". That includes its holds, even at a place that stops being a hub. The search moves an unpinned train only as a whole, and never changes its holds.
- **A pin outlasts a discarded proposal.** The line shows today's times until the next search or step puts it at its pin. The message for a proposal that's discarded, or lost for want of buses, says so, and names each such line.
- **A first step puts pinned lines at their pins,** even if that breaks a promise, which then shows as broken.
- **An edit keeps as much of the proposal as is still allowed.** A hold that's now too long is cut to the limit. Where a place stops being a hub, each proposed hold there goes back to today's, as does one away from a hub when its line is unpinned, and the lines keep their tuned starts. A hold that was left as today's follows her corrections, on a pinned line too. An unpinned train that would need another train goes back to today's times. If the fleet can't run what's left, the proposal goes. The page says so, or names the tuned lines that changed.
- **An edit may leave a proposal that's just today's times,** as when she pins the only line that had moved.
- **A walk that hasn't been entered counts as 5 minutes,** with a warning. That happens when a line changes platform. The CSV names no connections, so it has no warning.
- **A walk that she types before choosing both services is kept.** If she then chooses other platforms, the form shows their walk instead.
- **Changing a route can move the times at its other stops.** Removing a stop drops its hold, and a new first stop takes the old starting minute. Adding a stop blanks the running times that it splits.
- **A file has to pass the checks that the forms make,** and have no field that the page doesn't know, or it's refused with the reason. A plan that the browser saved before that was so still opens, with a warning until she mends it. If it has two times for a walk, it keeps the first, which is the one that it was using.
- **A file is refused if it has a hold at any place but one of that line's stops between its ends,** spelled exactly. The reason names the line, the place, and whether it's in today's times, a pin or the proposal. The open plan stays as it was.
- **A proposal that breaks the limits is left out,** as one is that has cut a hold away from a hub. The file or the saved plan opens at today's times, and the page says so. For a saved plan, the warning stays until her next change.
- **The browser keeps one plan.** Once she has agreed to replace it and has reloaded, only a download brings it back.
- **A plan that an earlier version saved still opens,** and moves to storage that outlasts a crash at her next change. That version doesn't see it there, so download the plan before going back to it.
- **The browser asks before a reload** loses what's typed in a dialog, a running search, or changes that it had no room to save. A field outside a dialog is saved only at Enter or when she leaves it.
- **A saved plan that can't be read** can be downloaded from **More**, to be mended and opened.
- **Tabs share one plan.** A form warns once before it saves over a network that has changed since it opened. A tab that missed another's save drops its own next change, says so, and shows the latest.
- **A button that she's stepping with, or a clock that she's dragging, stays under the pointer,** in a window of any width. So do the arrows of a limit or a walk. When the text above it takes more lines or fewer, the page scrolls to make up for that. In a narrow window, a message may still come up in front of it.
- **A form's buttons and its message stay in view,** and only its fields scroll.
- **With no proposal, a Proposed column is blank,** in the CSV too. The holds and layovers beside it are then today's.

## The code

- site/src/rules has the timetable's arithmetic, the limits and the checks on what's entered. Start with clock.stet, line.stet, plan.stet and promises.stet, and read defined.stet for the claims.
- site/src/search has the search, and the quick model of the network that it works on.
- site/src/views draws the page, and the files beside app.stet hold its state.

The page uses Stet's look, data tables, dialogs, tabs, menus, toasts, tooltips, shortcuts, combobox, file button, icons and undo. It leaves out extra/sortable, since running times belong to the gaps between stops and reordering would scramble them. It leaves out extra/panes, since the side bar has one useful width and goes below the clocks on a phone. The data table's grid isn't used, since a transfer's fields depend on each other and are edited together.

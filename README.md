# Bus Connection Tuner

This is a web page for a transport planner whose lines keep just missing each other. It chooses each line's starting minutes, and short holds at hubs, to shorten the transfers at every hub at once within her fleet. A *hold* is time that a vehicle stands at a stop on its way, and a *hub* is a place where lines meet. The page has no server, and saves the plan in the browser.

## Try it

You need Stet, and Node 22.15 or later. Run this, and open http://127.0.0.1:8080.

    stet run --watch

A first visit shows a made-up city, which **More → Open the sample city** brings back. Each hub is a clock face with a ring for each line. The two rings of the transfer that you pick stand out and are named, with its walk in gray and its wait in yellow.

1. **Look at today.** The average wait is 14.4 minutes, which is 14,532 rider-minutes an hour, with 22 buses. At Central Station, riders from train S1 miss bus 23 by a minute, and wait 29.
2. **Tune by hand.** Open line 23 in the list, and press **+** beside **Leaves Central Station**. That wait becomes 0, and the rider-minutes fall to 11,748. A red **!** warns that a small delay would break the connection. Press **Back to today's times** to give that up. You can also drag a ring to move its whole line.
3. **Press Find better times.** In a few seconds the average wait falls to about 4.3 minutes, and each transfer says what it gains or loses.
4. **Press Pin trains and school services, and search again.** S1 and school service 90 go back to today's times, and the average wait is about 5.2 minutes.
5. **Download the result** from **Timetable**, or the whole plan from **More**.

Steps 1 and 2 always give those figures. In steps 3 and 4, the times, the waits and the numbers of transfers that gain, lose or are at risk all vary from search to search. In 40 tries, the average wait was 3.4 to 4.4 minutes in step 3, and 5.2 to 5.8 in step 4. The buses never exceed the fleet of 22.

For your own network, choose **More → Start a new network**. Add the lines, then the transfers at each hub, and enter your fleet. To *promise* a connection, edit its transfer and enter a least or a longest wait.

## What's proved, and what's only tested

A proved rule holds for every plan, and a tested one has been tried on examples. This table is an outline, and the next section lists each subject's rules under the same two headings.

| Subject | Proved | Only tested |
|-|-|-|
| Times and waits | Connections, frequencies, turnarounds and totals | The overall average |
| Limits and pins | That every proposal keeps them | The least fleet that the page names |
| The search | That what it takes is allowed, and no worse | How good its answer is |
| Tuning by hand | What a step or putting a line back moves | That a step which fits is taken |
| Promises | Which are kept, and that tuning keeps them | Which ranges are refused |
| Edits | What the forms save, and tuned buses' starts | The rest of what's left of the proposal |
| Files | That a file which opens is sound | That a good file opens |
| Saving, undo and the screen | Nothing | Everything |

Two gaps apply to every proof:

- **The proofs cover the rules, and not the screen.** It's only tested that each control reaches the right rule, that its result is saved, and that the right figure, message or CSV comes out.
- **They start from the numbers in the plan.** It's only tested that a line's stops and times are saved as she typed them, and that a file's text is decoded as it's written.

What's proved of a search, a step or a drag rests on Stet's experimental model of a page. A proof says nothing about a call that panics, as on running out of memory.

Most tests use a small network that's worked out by hand. Others compare the count of buses with a simulated depot, compare the search with trying every timetable of two lines, and reopen a plan after each of a run of random edits.

## The rules

### Times and waits

One hour repeats. A line runs out and back along the same stops every 5, 6, 10, 12, 15, 20, 30 or 60 minutes. It has no loops or branches, and has one platform at each stop. A transfer's riders are spread evenly over its arrivals.

**Proved**

- Each arrival is matched with the first departure that its riders can reach after the walk between those platforms, including across the top of the hour. The wait begins after the walk, and riders who reach the platform in the minute of a departure catch it.
- Every line keeps its frequency. Its times at each stop repeat evenly, and follow from its running times and holds. The timetable has those times, and no proposed ones until there's a proposal.
- A vehicle stands for at least its turnaround at each end, and takes the first trip back after that. A line's count of vehicles is just what that round trip needs, holds included.
- A transfer gains or loses just when its average wait is shorter or longer than today's.
- A transfer is at risk just when the delay would make riders miss a departure that they catch when on time. The delay makes only the arrival late.
- The totals of riders, waiting and time held aboard count each transfer once.

**Only tested**

- The overall average wait is the total waiting divided by the riders.
- A walk that hasn't been entered, as when a line changes platform, counts as 5 minutes. The page warns of that, but the CSV doesn't, since it names no connections.

### Limits and pins

The fleet is one pool, which includes school services and not trains. A proposal may move a bus to another line or use a spare one, unless she enters a smaller fleet or pins the line. A bus stays on one line all day. These rules apply however a proposal was made, and come before any promise.

A pin keeps a line at today's times, or where it is now with **Pin at these times**. That includes its holds, even at a place that stops being a hub.

**Proved**

- No proposal needs more buses than the fleet, or moves a pinned line.
- No proposal makes an unpinned train line need another train, or changes its holds.
- An unpinned bus's hold at a hub may be kept, shortened, or lengthened within her limit. Anywhere else it's exactly today's, since it's a timing point or a change of driver.
- A search, a step, a drag or putting a line back changes nothing that she entered.
- A search is refused for want of buses only if no timetable keeps these limits.

**Only tested**

- A search that's refused names the least fleet that would do.
- The line's list shows a hold that's away from a hub, and only **Edit line** changes it.
- A pin outlasts the proposal, and its line shows today's times until the next search or step puts it at its pin. The message for a proposal that's discarded, or lost for want of buses, names each such line.

### The search

The search is simulated annealing. It sets out from the proposal, or else from today's times with pinned lines at their pins. If those don't fit the fleet, it sets out from the timetable with the fewest buses. So a pin or a small fleet can make a proposal worse for riders than today.

Its *cost* is the minutes that riders lose to waiting, to being held aboard, and to missed connections on the share of trips that's expected to be late. So it often leaves a minute or two in hand, and one transfer may lose so that busier ones gain.

**Proved**

- Each timetable that it finds is checked against the limits and promises. One that passes is taken if it keeps more promises than the best so far, or as many at a lower cost, or at the same cost with fewer buses beyond today's. A worse one is never taken.
- The costs of one transfer and of one line's holds are right.

**Only tested**

- The whole cost is the sum of those.
- Where all else is equal, it prefers the fewest changed starts and holds. It ends by putting back any line, direction or hold whose change helps nobody and keeps no promise.
- It moves a train only as a whole, so moving one direction of a train takes a step by hand.
- It keeps what it has found if it's stopped early. It goes on while she's in another tab, and saves its proposal when it ends.

### Tuning by hand

**Proved**

- A step moves just what she asked, by as much as she asked. The first step of a proposal also puts pinned lines at their pins.
- **Back to today's times** gives one line today's starts and holds in both directions, and neither pins it nor moves another line. The proposal ends just when every line is then at today's times, even if those don't fit the fleet.
- Putting a line back is refused only if it's pinned, or if the fleet couldn't run the proposal that's left, as when another line has taken its bus.

**Only tested**

- A step that keeps the limits and promises isn't refused.
- **Back to today's times** is disabled for a line that's pinned or is already there. It saves at once as one step to undo, switches the clocks to Proposed, and says what the move was worth in rider-minutes of waiting. A refusal says how many buses it would need.
- Pressing that during a search ends the search, and works on the best times found so far. A refusal keeps those times, and otherwise one undo brings them back.

### Promises

A promise is a least and a longest wait, in whole minutes from 0 to 59. A blank sets no limit on that side, and two blanks mean no promise.

**Proved**

- A promise is called kept just when every wait that counts is in its range, ends included. Where several arrivals are matched with one departure, only the last counts. The number of riders makes no difference, even if it's 0. The waits that are listed for a broken promise, and the counts of kept and broken ones, follow the same rule.
- No search, step or drag breaks a promise that's kept where it sets out, if those times fit the fleet. That's checked on every timetable before it's shown or saved, and the check is proved. No other promise stops a step, so a first step may break one by putting pinned lines at their pins.
- A promise is called impossible only when no timetable keeps it. If the frequencies are blamed, no times at all do. If the pins are, both lines are pinned at times that break it, and two such pins are never overlooked.
- The promises that a change is said to break are just those that were kept before it and are broken after.

**Only tested**

- A form or a file is refused for any other range. Promises are saved, downloaded and undone with the plan, and an older plan opens with none.
- A step or a drag that's refused for a promise names the transfer. A drag is judged from where it began, and the ring is back there while the pointer is at a minute that's refused. Letting go then changes nothing, but she can drag on.
- A promise never blocks an edit, a pin, a discard, a file or putting a line back, and never costs her the proposal or moves its times. The page names each kept promise that an edit, a pin, a discard or putting a line back breaks.
- The frequencies are blamed whenever they rule a promise out, even if the pins do too.
- The clocks' promises follow the Today and Proposed switch, and the summary counts both. Transfers, the advice and the messages go by the proposal, or by today's times if there's none.

### Edits

**Proved**

- The forms save a line's kind, frequency and turnaround, and a transfer's services, riders, walk and promise, as she typed them. Adding, replacing or removing either leaves the limits alone.
- Saving a new or edited transfer replaces no walk but the one that its form warns of. That's when she has typed a valid walk which differs from the one entered for those platforms, and the warning gives both.
- Renaming a hub keeps the limits, the transfers' riders and promises, the proposal and its times, and each line's frequency, turnaround, pin and times.
- If the proposal outlasts an edit, each tuned, unpinned bus keeps its starts. A hold that was left as today's follows her corrections, on a pinned line too.
- Editing a pinned line keeps its pin. A pin at today's times follows her corrections, and any other keeps its starts.
- An edit names each tuned, unpinned line whose start it changes, or whose hold it changes at a stop that the line still passes under the same name.

**Only tested**

- An edit keeps as much of the proposal as is still allowed, and names no line that it hasn't changed. A line that wasn't tuned stays at today's starts, and a hold that's now too long is cut to the limit.
- A proposed hold goes back to today's where a place stops being a hub, as does one away from a hub when its line is unpinned. An unpinned train that would need another train goes back to today's times.
- The proposal is lost only if the fleet can't run what's left, and the page then says so. What's left may be just today's times, as when she pins the only line that had moved.
- Changing a route can move the times at its other stops. Removing a stop drops its hold, a new first stop takes the old starting minute, and adding a stop blanks the running times that it splits.
- A walk that she types before choosing both services is kept. If she then chooses other platforms, the form shows their walk instead.
- A hub's walks follow its new name, which can't be blank or another place's.

### Files

**Proved**

- A plan never has a transfer that its lines don't serve, two lines or two transfers with one id, a line that calls at a place twice, or a walk with two times. Each edit keeps that so, and a file, a saved plan and the sample pass a proved check as they open.
- Neither a file nor a form can list a transfer twice, or give two lines one name.
- A file that opens has just the holds that were written in today's times, its pins and its proposal. It's refused unless each is at one of that line's stops between its ends, spelled exactly.
- If the proposal in a file or a saved plan breaks the limits, it's left out whole, and the plan opens at today's times.

**Only tested**

- A file has to pass the forms' other checks too, such as for a blank name or a stop that's spelled in two ways, and have no field that the page doesn't know. A good file or form is accepted.
- A refusal gives the reason, and leaves the open plan as it was. For a hold, it names the line, the place and the part of the file.
- The page says when it has left a proposal out. For a saved plan, that warning stays until her next change.

### Saving and undo

**Only tested**

- The browser keeps one plan, and the page asks before it replaces hers. After that and a reload, only a download brings the old one back.
- The last 100 changes can be undone, until the page is reloaded or another tab saves. Undo during a search drops what it had found, with no redo.
- The browser asks before a reload loses what's typed in a dialog, a running search, or changes that it had no room to save. A field outside a dialog is saved only at Enter, or when she leaves it.
- Tabs share one plan. A line's or a transfer's form warns once before it saves over a network that has changed since it opened. A tab that missed another's save drops its own next change, says so, and shows the latest.
- A plan that an earlier version saved still opens, and her next change moves it to storage that outlasts a crash. That version can't see it there, so download the plan before going back to it.
- A saved plan that the forms would now refuse opens with a warning until she mends it. If it has two times for a walk, it keeps the first, which it was using.
- A saved plan that can't be read can be downloaded from **More**, to be mended and opened.

### The screen

**Only tested**

- A button that she's stepping with, a clock that she's dragging, and the arrows of a limit or a walk stay under the pointer in a window of any width. The page scrolls to make up for text that rewraps above them.
- A form's buttons, its message and its warning about a walk stay in view, and only its fields scroll.
- With no proposal, a Proposed column is blank, in the CSV too, and the holds and layovers beside it are today's.

## Known limits

Two faults are known:

- **Stop searching** starts a new search if she has just typed in a field. To see it, type a fleet during a search, and click that without pressing Enter.
- When pinning the trains and school services costs her the proposal, and no timetable then fits the fleet, the page says only the second. The sample does that after a search with a fleet of 20. Undo brings the proposal back.

The search isn't sure to find the best timetable, or to use the fewest buses among those that cost the same, so it's worth searching again. These were measured on made-up networks:

- In Chromium, 30 lines took about 15 seconds, and 100 took over a minute. Both were quicker in a hidden tab.
- On 30 lines, runs differed by up to about 2% in cost.
- On a dozen lines with ten promises that could all be kept, it kept them all in 1,399 runs of 1,400, and took about a fifth longer than with none.
- With tight promises, runs cost up to 3% more than a known timetable on average, and a third more at worst.

A browser that freezes the whole tab pauses a search until she's back, and one that discards the tab loses it. A phone may do either, and Chrome's Energy Saver may freeze a busy tab after five minutes.

In a narrow window, a message may come up in front of the button that she's stepping with. Stet's pages are experimental, and this one has only been tried in Chromium.

## The code

    stet test --scripts     # runs the tests
    stet prove              # proves the claims
    slow/plant_mistakes.py  # checks that those catch each of slow/mistakes.txt, in about 15 minutes
    slow/hidden_search.py   # times long searches in a hidden tab, in about 3 minutes
    stet release            # writes the site to site/dist

- site/src/rules has the arithmetic, the limits, the checks and the messages. Start with clock.stet, line.stet, plan.stet and promises.stet. defined.stet says what the claims mean by a time, a hub or a walk.
- site/src/search has the search, and the quick model of the network that it works on.
- The files beside site/src/app.stet have the page's state. changes, tuning, searching and files each hand a new plan to workspace, which has undo. It checks with other_tabs, and saves through store. display has the figures that views share.
- site/src/views draws the page.
- Tests are beside the file that they test, or in one that's named for their subject, such as pinning.tests.

The page uses Stet's look, data tables, dialogs, tabs, menus, toasts, tooltips, shortcuts, combobox, file button, icons and undo. It leaves out extra/sortable, since reordering stops would scramble the running times between them. It leaves out extra/panes, since the side bar has one useful width and goes below the clocks on a phone. The data table's grid isn't used, since a transfer's fields depend on each other and are edited together.

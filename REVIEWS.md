# Reviews

## 2027-01-09, after "Put one line back" (f3db897)

I drove the built page in headless Chromium. Town is the network in TICKET.md.

**Tried, with nothing wrong.** About 800 random searches, steps, pins, undos and lines put back, on 36 made-up networks with every frequency, promises and odd names. After each, a separate minute-by-minute model agreed on the rider-minutes, risks, buses, promises and messages, and at the end on the CSV. Also putting a line back twice, during a search and after another tab's save; a killed browser; full storage; fractions and blanks in the fields; huge ids in a file; a drag that ends off the clock; scrolling over a clock by touch; and 30 lines with 232 hubs, which took 75 seconds to search.

### Bugs

1. **A search all but stops while its tab is hidden.**
   - Input: press **Find better times**, and switch to another tab.
   - Right: it finishes in about the usual time. README.md says that a large search takes over a minute, so she'll look at something else meanwhile.
   - Seen: the sample took 70 seconds, against under 3 in view. A network of 30 lines, 18 hubs and 150 transfers takes 9 seconds in view. Hidden, it was 27% done after one minute and 29% after seven, a pace at which it would need over two hours. It finished 5 seconds after I came back, and nothing was lost.

2. **A file's hold is dropped without a word if its place is misspelled.** This takes a file that's written or edited by hand.
   - Input: download Town, change bus 1's `"holds": {"Depot": 4}` to `{"depot": 4}`, and open it. `"Depot "` does the same, as does a hold at the first stop, `"West"`.
   - Right: it's refused with the reason, as README.md says of a place that's spelled in two ways and of a field that the page doesn't know.
   - Seen: "Opened the file.", with no warning. The hold is gone from the saved plan, and today's wait shows as 3 minutes and 180 rider-minutes, where it's 29 and 1,740.

3. **Stop searching starts a new search if she has just typed in a field.**
   - Input: during a search, type a new number in **Buses in the fleet**, and click **Stop searching** without pressing Enter.
   - Right: the fleet is saved, and no search is running.
   - Seen: the fleet is saved, but a search is running and the button says **Stop searching** again.

### For the owner to decide

The first two are README.md's open questions.

- **The fleet's refusal to put a line back is met at once on the sample.** After **Find better times**, school service 90 couldn't be put back in 6 searches of 6: "That would need 23 buses, and the fleet is 22." The message doesn't say that line 7 has taken its bus, and pinning 90 instead loses the whole proposal. It's rarer on the made-up networks, at 8 presses in 94.
- **Putting a line back can break a promise.** In Town, promise 2 to 5 minutes, search, and put 1 back. The wait goes to 29. The message names the promise, and one undo mends it.
- **An edit can leave a "proposal" that's just today's times.** In Town, search and then pin 1. No line has moved, yet the page speaks of "This proposal" and saves one. Putting 1 back, in place of pinning it, gives the same times with no proposal.

## 2027-01-09, a second look at the same code (5cf52c6)

I drove the released page in headless Chromium, and looked where the review above didn't. Its three bugs haven't been fixed, and I didn't try them again.

**Tried, with nothing wrong.**

- **Edits.** 60 random edits of a route, hold, frequency or kind, after searches on the sample. Each saved what its form showed, and a separate model agreed on what became of the proposal, which README.md says isn't all proved. Also 60 random fillings of the transfer form, of which 26 were saved.
- **The search, against the exact best timetable,** on 40 networks with one hub, a pinned train and a tight fleet. It found the best in 38, and was within about 3% in the others. The least fleet that the page named was right in all 40.
- **The rest.** Typing in a field and renaming a hub during a search; a hub called `__proto__`; Escape and Ctrl+Z in a form; numbers out of range or with commas; a table's filter after an undo; files that are cut short, doubled, nested, in UTF-16 or with a byte order mark; and a look at dark mode, the print layout and the line form at a phone's width.

### Bugs

Bugs 1 and 2 were seen with a mouse, at the center of each button or ring. Other fonts may change which cases show them.

1. **Pressing a step's button several times changes a different hold or start.**
   - Input: on the sample, open line 4 and shift the whole line a minute later. Then click **+** three times beside **Held at Market Square** going out, without moving the mouse.
   - Right: it's held 3 minutes at Market Square. README.md says that a step moves just what she asked, and any move of over a minute takes several presses.
   - Seen: it's held 1 minute at Market Square and 2 at Central Station, and that's saved with no message. The buttons slide down after the first click, so the next two land on the row above. It's the same in windows 1,280 and 1,920 pixels wide.
   - In Town, three clicks on **+** beside **Leaves West** also move the trip back, from :05 to :07. Three on **Shift the whole line** move it by just one minute.

2. **In a narrower window, dragging a train's ring later moves it earlier.**
   - Input: open the sample in a window of 1,024 by 768. At Central Station, drag the outer ring, S1, from :15 to :16.
   - Right: S1 leaves a minute later, at :05. It does in a window 1,280 wide, or if the drag is from :00 to :01.
   - Seen: it's saved a minute earlier, at :03, in 6 drags of 6. The clock jumps 16 pixels under the pointer. On a drag from :15 to :17, the clock jumps up and down, and 3 drags of 6 saved nothing.

3. **Pinning the trains and school services can lose the proposal without saying so.**
   - Input: on the sample, enter a fleet of 20 and search. Press **Pin trains and school services, and search again**.
   - Right: it says that the proposal has gone. README.md has "If the fleet can't run what's left, the proposal goes. The page says so".
   - Seen: the saved proposal is gone, and no search replaces it. The only message is "No timetable fits a fleet of 20. With these pins, the lines need at least 21 buses.", with no **Take it back**. Undo does bring the proposal back.

### For the owner to decide

- **The search can spend a bus that gains riders nothing.** README.md says that it isn't proved to find the best, but measures that only in cost to riders. On the sample, pin S1 and 90, clear the riders aboard, and allow 30 buses and holds of 15 minutes. Eight searches all cost riders exactly the same, but four took 27 buses and four took 28. The count didn't vary with 22 buses and holds of 3, or with 24 and 5.
- **A step on one line can break another line's promise, with no message that names it.** In Town, shift 1 a minute later, pin it at these times and discard the proposal. Promise a wait of at least 29, which shows as kept, and shift 2. That puts 1 at its pin, and the promise shows as broken. README.md allows this, since a step sets out from the pins.
- **Adding a transfer can replace a walk that she never saw.** On the sample, add one at Central Station with 0 riders. Type a walk of 1 first, and then choose S1 from Wold End and 23 to Larkfield. The 3 minutes between those platforms become 1, and today's rider-minutes go from 14,532 to 11,172. The form says that the walk is shared, but not that it already has another time.
- **Undo during a search throws away what it had found,** with no message and no redo. Stopping it, an edit and putting a line back all keep that, and README.md doesn't say that Undo differs.

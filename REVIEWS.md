# Reviews

## 2027-01-09, after "Put one line back" (f3db897)

I drove the built page in headless Chromium. Town is the network in TICKET.md.

**Tried, with nothing wrong.** About 800 random searches, steps, pins, undos and lines put back, on 36 made-up networks with every frequency, promises and odd names. After each, a separate minute-by-minute model agreed on the rider-minutes, risks, buses, promises and messages, and at the end on the CSV. Also putting a line back twice, during a search and after another tab's save; a killed browser; full storage; fractions and blanks in the fields; huge ids in a file; a drag that ends off the clock; scrolling over a clock by touch; and 30 lines with 232 hubs, which took 75 seconds to search.

### Bugs

1. **A search all but stops while its tab is hidden.**
   - Input: press **Find better times**, and switch to another tab.
   - Right: it finishes in about the usual time. README.md says that a large search takes over a minute, so she'll look at something else meanwhile.
   - Seen: the sample took 70 seconds, against under 3 in view. A network of 30 lines, 18 hubs and 150 transfers takes 9 seconds in view. Hidden, it was 27% done after one minute and 29% after seven, a pace at which it would need over two hours. It finished 5 seconds after I came back, and nothing was lost.

2. **A file's hold is dropped without a word if its place is misspelled.** This takes a file that's written or edited by hand.
   - Input: download Town, change bus 1's `"holds": {"Depot": 4}` to `{"depot": 4}`, and open it. `"Depot "` does the same, as does a hold at the first stop, `"West"`.
   - Right: it's refused with the reason, as README.md says of a place that's spelled in two ways and of a field that the page doesn't know.
   - Seen: "Opened the file.", with no warning. The hold is gone from the saved plan, and today's wait shows as 3 minutes and 180 rider-minutes, where it's 29 and 1,740.

3. **Stop searching starts a new search if she has just typed in a field.**
   - Input: during a search, type a new number in **Buses in the fleet**, and click **Stop searching** without pressing Enter.
   - Right: the fleet is saved, and no search is running.
   - Seen: the fleet is saved, but a search is running and the button says **Stop searching** again.

### For the owner to decide

The first two are README.md's open questions.

- **The fleet's refusal to put a line back is met at once on the sample.** After **Find better times**, school service 90 couldn't be put back in 6 searches of 6: "That would need 23 buses, and the fleet is 22." The message doesn't say that line 7 has taken its bus, and pinning 90 instead loses the whole proposal. It's rarer on the made-up networks, at 8 presses in 94.
- **Putting a line back can break a promise.** In Town, promise 2 to 5 minutes, search, and put 1 back. The wait goes to 29. The message names the promise, and one undo mends it.
- **An edit can leave a "proposal" that's just today's times.** In Town, search and then pin 1. No line has moved, yet the page speaks of "This proposal" and saves one. Putting 1 back, in place of pinning it, gives the same times with no proposal.

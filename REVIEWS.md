# Reviews

## 2027-01-09, at 879a0b5
All of this was seen on the built server, with the real clock. Times are shifted here for reading.

### What I tried
- 1,500 drawn railways with ties, dividing trains, reports and broken lifts, against a planner of my
  own. All 7,981 replies had the right arrival, number of rides, fallbacks, `arrival_with_stairs` and
  `exit`. These were first plans, from a station or a train, so those exits were all last stops.
- By hand: planned exits, the minute in which a train leaves, missed changes, years from 0 to 9999, a
  delay of a day, misspelled fields, odd names, strangers, former staff, repeats and deleted accounts.
- 400 reports, confirmations and instructions from 12 callers at once, a kill and a restart, and data
  saved by the first version. Nothing was lost, and nothing panicked.
- 10,944 trains through ten stations of 50 platforms, half with only stairs. The slowest reply took 0.35 s.

### Bugs
**1. Adding a section puts a canceled or late train back on time.** IC leaves Zurich at 09:30 and is in
Bern at 10:30. RE leaves Bern at 10:40 for Thun, 10:59, and RE2 an hour later. Each has one section, A.
She goes from Zurich to Thun. Staff cancel RE from Bern onward, naming no section, and she's expected at
11:59. They then send RE again, unchanged but for a section B with the same stops as A.
- Right: she's still expected at 11:59, whether B is canceled too or the train is refused with 409
  `has_reports`. Staff canceled the whole train and withdrew nothing (rule 7).
- Seen: the train is accepted. She's given section B of the canceled RE, and is promised 10:59.
- So it goes with a delay. IC is reported 20 minutes late from Zurich, and then gains a section B. She's
  sent to B at 09:30, for a change of 10 minutes to RE, which leaves 10 minutes before IC comes in. And
  after RE is moved to platform 10, the departures list has A on 10 and the new B on 9.

**2. She's told to get off "early" at a later stop.** This one is only wording. X leaves Zurich at 09:40
and divides in Olten at 09:50. Section A reaches Luzern at 10:05, and B ends in Spiez at 10:30, where Y
leaves for Luzern at 10:40. At 10:00 she's bound for Luzern in A, and asks. She then corrects her section
to B, and asks again.
- Right: `get_off`, at Spiez. By NOTES.md a stop is "early" if it comes before the one in her previous
  plan, and Spiez is 25 minutes after it, at the end of the line.
- Seen: `get_off_early`, "Your plan has changed. Get off early, at Spiez, at 10:30."

### For the owner to decide
These follow README.md and NOTES.md, or fall between their rules, but could hurt a traveler.
1. **"No train is known" while her fallback still runs.** IC is due out of Bern at 10:30. RE is canceled,
   and she next asks a few seconds after 10:30. She reads "No train to Thun is known from here. Please ask
   the staff. Get off at Bern", and her relative has no estimate, though RE2 leaves Bern at 11:40. Her exit
   has the whole minute, and a new plan doesn't. She gets RE2 once she confirms her arrival. Where a stop
   has only one time, that minute is the whole stop.
2. **A step-free exit onto a platform that she can't leave.** The lift from her platform in Bern breaks,
   and she's told to stay aboard until Bern, past Olten and its ramp. NOTES.md asks this already.
3. **A step-free exit beyond her destination.** She's bound for Bern, whose lift is broken, has never had
   a plan, and boards anyway. She's told to stay aboard until Fribourg, which has only stairs.
4. **The hall, when she never confirmed boarding.** She travels step-free, and confirms only her arrival
   in Bern, on platform 4 with its broken lift. She counts as in the hall, and is sent to platform 9. The
   other way round, if she did confirm boarding and is already down in the hall when that lift breaks, she
   gets `no_route` and has no way to say that she's in the hall.
5. **A small delay wipes out a larger one further on.** IC is 30 minutes late from Bern. Staff then report
   2 minutes from Zurich. Bern is now 2 minutes late too, and she's promised RE again.
6. **A delay doesn't reach a section that joins later.** A comes from Zurich, B from Fribourg, and they run
   together from Olten. After 20 minutes' delay from Zurich, with no section named, B still leaves Olten
   on time, and she's promised its arrival.
7. **A train that's cut short by sending it again.** Staff drop its last stop 18 minutes after it left
   Olten. She's told "Get off early, at Olten", and is given a train from there.
8. **A canceled first stop.** She has boarded in Zurich, and before it leaves staff cancel just that stop,
   as for a train that will start in Olten. She's told to stay aboard until Bern, and is promised 10:59.
9. **A change of coaches onto another platform.** A comes in on 1, and B leaves from 5. The instruction
   has section B with platform 1, and the English text names no platform. Only the plan shows 5.
10. **A forgotten arrival.** Three minutes after her train leaves her destination, she's told to get off at
    the next stop and ride back, and her relative sees her an hour late.
11. **A platform's spelling.** On platform "04" she's offered 4 minutes for the 5-minute walk from "4".
12. **Her pace jumps on one tap.** Confirming the platform 2 minutes into a walk of 30 s takes it from 100
    to 250. Confirming the wrong train just after hers has left makes it 125, even if she corrects that.
13. **No date in the text.** At 13:21 she's told to go to a platform for a train "at 13:11", which is
    tomorrow's. It has no fallback either, since the next one, two hours later, is beyond the search.

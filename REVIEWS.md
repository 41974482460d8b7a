# Reviews
Bugs 1, 3 and 4, and the owner's cases 1 to 3, have since been fixed. The rest stay as they were.

## 2027-01-09, at 879a0b5
All of this was seen on the built server, with the real clock. Times are shifted here for reading.

### What I tried
- 1,500 drawn railways with ties, dividing trains, reports and broken lifts, against a planner of my
  own. All 7,981 replies had the right arrival, number of rides, fallbacks, `arrival_with_stairs` and
  `exit`. These were first plans, from a station or a train, so those exits were all last stops.
- By hand: planned exits, the minute in which a train leaves, missed changes, years from 0 to 9999, a
  delay of a day, misspelled fields, odd names, strangers, former staff, repeats and deleted accounts.
- 400 reports, confirmations and instructions from 12 callers at once, a kill and a restart, and data
  saved by the first version. Nothing was lost, and nothing panicked.
- 10,944 trains through ten stations of 50 platforms, half with only stairs. The slowest reply took 0.35 s.

### Bugs
**1. Adding a section puts a canceled or late train back on time.** IC leaves Zurich at 09:30 and is in
Bern at 10:30. RE leaves Bern at 10:40 for Thun, 10:59, and RE2 an hour later. Each has one section, A.
She goes from Zurich to Thun. Staff cancel RE from Bern onward, naming no section, and she's expected at
11:59. They then send RE again, unchanged but for a section B with the same stops as A.
- Right: she's still expected at 11:59, whether B is canceled too or the train is refused with 409
  `has_reports`. Staff canceled the whole train and withdrew nothing (rule 7).
- Seen: the train is accepted. She's given section B of the canceled RE, and is promised 10:59.
- So it goes with a delay. IC is reported 20 minutes late from Zurich, and then gains a section B. She's
  sent to B at 09:30, for a change of 10 minutes to RE, which leaves 10 minutes before IC comes in. And
  after RE is moved to platform 10, the departures list has A on 10 and the new B on 9.

**2. She's told to get off "early" at a later stop.** This one is only wording. X leaves Zurich at 09:40
and divides in Olten at 09:50. Section A reaches Luzern at 10:05, and B ends in Spiez at 10:30, where Y
leaves for Luzern at 10:40. At 10:00 she's bound for Luzern in A, and asks. She then corrects her section
to B, and asks again.
- Right: `get_off`, at Spiez. By NOTES.md a stop is "early" if it comes before the one in her previous
  plan, and Spiez is 25 minutes after it, at the end of the line.
- Seen: `get_off_early`, "Your plan has changed. Get off early, at Spiez, at 10:30."

### For the owner to decide
These follow README.md and NOTES.md, or fall between their rules, but could hurt a traveler.
1. **"No train is known" while her fallback still runs.** IC is due out of Bern at 10:30. RE is canceled,
   and she next asks a few seconds after 10:30. She reads "No train to Thun is known from here. Please ask
   the staff. Get off at Bern", and her relative has no estimate, though RE2 leaves Bern at 11:40. Her exit
   has the whole minute, and a new plan doesn't. She gets RE2 once she confirms her arrival. Where a stop
   has only one time, that minute is the whole stop.
2. **A step-free exit onto a platform that she can't leave.** The lift from her platform in Bern breaks,
   and she's told to stay aboard until Bern, past Olten and its ramp. NOTES.md asks this already.
3. **A step-free exit beyond her destination.** She's bound for Bern, whose lift is broken, has never had
   a plan, and boards anyway. She's told to stay aboard until Fribourg, which has only stairs.
4. **The hall, when she never confirmed boarding.** She travels step-free, and confirms only her arrival
   in Bern, on platform 4 with its broken lift. She counts as in the hall, and is sent to platform 9. The
   other way round, if she did confirm boarding and is already down in the hall when that lift breaks, she
   gets `no_route` and has no way to say that she's in the hall.
5. **A small delay wipes out a larger one further on.** IC is 30 minutes late from Bern. Staff then report
   2 minutes from Zurich. Bern is now 2 minutes late too, and she's promised RE again.
6. **A delay doesn't reach a section that joins later.** A comes from Zurich, B from Fribourg, and they run
   together from Olten. After 20 minutes' delay from Zurich, with no section named, B still leaves Olten
   on time, and she's promised its arrival.
7. **A train that's cut short by sending it again.** Staff drop its last stop 18 minutes after it left
   Olten. She's told "Get off early, at Olten", and is given a train from there.
8. **A canceled first stop.** She has boarded in Zurich, and before it leaves staff cancel just that stop,
   as for a train that will start in Olten. She's told to stay aboard until Bern, and is promised 10:59.
9. **A change of coaches onto another platform.** A comes in on 1, and B leaves from 5. The instruction
   has section B with platform 1, and the English text names no platform. Only the plan shows 5.
10. **A forgotten arrival.** Three minutes after her train leaves her destination, she's told to get off at
    the next stop and ride back, and her relative sees her an hour late.
11. **A platform's spelling.** On platform "04" she's offered 4 minutes for the 5-minute walk from "4".
12. **Her pace jumps on one tap.** Confirming the platform 2 minutes into a walk of 30 s takes it from 100
    to 250. Confirming the wrong train just after hers has left makes it 125, even if she corrects that.
13. **No date in the text.** At 13:21 she's told to go to a platform for a train "at 13:11", which is
    tomorrow's. It has no fallback either, since the next one, two hours later, is beyond the search.

## 2027-01-09, again, at d33ba5a
The code is the same, so all of the above still stands, and the numbers go on from there. Each bug and
case below was seen on the built server, with the real clock. Times are shifted here for reading.

### What I tried
- 9,000 drawn journeys, followed step by step on a copy of the server whose clock I could set. They had
  reports on the way, broken lifts, wrong sections, missed trains and missed stops. Over 353,000 replies,
  no request failed, no missed train cost more than its fallback, and the changes' minutes and lifts were
  right. From a train or a confirmed platform, no plan was later than my own planner's by more than her
  threshold. Those reports never came after the event, as the one in bug 3 does.
- By hand: late reports, late and mistaken confirmations, ties between plans, both changes of the Swiss
  clock, language tags, pages of stations, idempotency keys, the 101st invitation, and tokens in the log.
- Data saved in mid-change by the version before each of the last three tickets. Each data file missing,
  cut short or with a bit flipped, a linked folder, and a second server on the same data. The server
  either gave the same answers or refused to start.
- A week of 87,360 trains, with 30 stations of 50 platforms. The slowest instruction took 1 s, or 15 s
  with 24 travelers asking at once, and none failed. A restart took 0.6 s.

### Bugs
**3. Her train's real platform is ignored if it's reported just after she gets off.** IC is due on platform
4 in Bern at 10:30. RE leaves 9 at 10:35 for Thun, 10:59, and RE2 an hour later. The walk to 9 takes 120 s
from 4, and 480 s from 12. Platforms 4 and 9 have ramps, as does Thun's, and 12 has only stairs. She's on IC,
and has been told of RE. At 10:30 she confirms her arrival in Bern. A moment later staff report that IC's
platform in Bern is 12, and she asks.
- Right: RE2, for 11:59, since she needs 8 minutes and has 5 (rule 1). If she travels step-free, `no_route`
  (rule 10). She confirmed only the station, so all that's known of her platform is what staff say. She gets
  just those answers if the report comes a moment before her confirmation.
- Seen: "In Bern, go to platform 9 for RE at 10:35", and she's promised 10:59, step-free or not.
- It spoils her pace too. She takes exactly the staff's 480 s and confirms platform 9. It goes from 100 to 250.

**4. She's carried past an easy change to a tight one, and back again.** IC leaves Zurich at 09:30, calls at
Olten (7) from 10:00 to 10:02, and ends in Bern (4) at 10:30. IR leaves Bern (9) at 10:32, calls at Olten (8)
from 11:00 to 11:02, and reaches Luzern at 11:40. IR2 runs an hour later. Every walk takes 120 s. At 09:00
she starts from Zurich to Luzern, with the default profile.
- Right: change in Olten, where she has 62 minutes. It has the same two trains and the same arrival. No
  written rule settles this tie, but I can't see an owner wanting the other answer.
- Seen: IC to Bern, a change of 2 minutes with none to spare, and IR back through Olten. If IC then loses one
  minute after Olten, she's expected at 12:40.

### For the owner to decide
14. **A night in a station, for nothing.** At 23:00 she's sent on the 23:30 to Bern, to wait 340 minutes for
    the 06:10 to Thun. The 05:00 from Zurich makes the same train, and is shown only as her fallback.
15. **A late tap makes her faster.** Her pace is 200. She confirms her arrival only after most of a walk of
    120 s, and boards 62 s later. It's then 163, so she can be offered changes that she can't make.
16. **A train that's canceled where it stands.** IC is in Olten from 10:00 to 10:02, and at 10:01 staff cancel
    it from Olten onward. That cancels getting off there too. She gets `no_route` and no `exit`, though a
    train leaves Olten for her destination at 10:20. Staff have to know to name the next stop.
17. **Told to stay aboard through her destination.** Her stop in Thun is canceled, so she's to ride to Spiez
    and back, for 11:04. The stop is restored, for 10:50. With a threshold of 15 she still reads "Stay aboard
    until Spiez". Likewise, if she corrects her section to one that goes all the way, she's still told to
    step out and change coaches, for the same arrival.
18. **A mistaken tap gets round her threshold.** At 09:40 she confirms her arrival in Bern by mistake, and at
    once confirms her train again. With a threshold of 30, her plan is replaced by one that gains a minute.
    It has her leave at Olten, and the text is a plain "Get off", with no word that her plan has changed.
19. **A step-free way that isn't found.** One access joins platforms 7 and 8, and its lift is broken. 8 also
    has a ramp. She comes in on 7 at her destination, and reads "No step-free way", though the walk from 7 to
    8 counts as level. Staff have to list 7 with the ramp too.

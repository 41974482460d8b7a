# Notes

## Open questions
None.

## Rules that must always hold
1. I'm never offered a change or a walk with less time than I need, including the time for its lifts
   and ramps. It starts from the platform where staff say that I got off, unless I've confirmed
   another place.
2. I'm only told to leave a train where my own section still stops and lets people off, and never at
   a stop that it had left before the rest of its run was canceled.
3. A plan that still works is only replaced if I'd arrive earlier by more than my threshold.
4. If trains can get me there within a day, I have a plan, and a fallback for each train that I
   could miss. While I travel step-free, only ways without stairs count, and none that changes at my
   destination.
5. Nobody else sees or changes my journey. A relative whom I invite sees only my expected arrival,
   and only until I withdraw the invitation or the journey is removed or replaced.
6. Only staff change timetables, walking times, accesses, lifts, delays and templates.
7. A delay or a cancellation never disappears unless staff withdraw it, clear it or remove the train.
   Until then, adding a section or a station never gets round a train's reports. A broken lift stays
   broken until staff say that it works.
8. A missed change never makes my pace faster.
9. While I travel step-free, no plan or fallback needs stairs or a broken lift, from where I am to
   the hall at my destination.
10. I'm given an `exit` only while I have no plan, and it never changes my saved plan or what my
    relative sees.
11. While I travel step-free, my `exit` has a working access whenever any stop where I can still get
    off has one.

## Other rules
These are the ones that neither SPEC.md nor README.md gives.

Where she is
- She has one journey at a time. Starting another replaces it.
- A later confirmation corrects a mistaken one. Confirming an arrival again changes nothing.
- She's taken to be at her first station from `ready_at`, or from when she starts the journey. If she confirms her arrival there, her walk counts from then instead.
- Until she confirms her arrival she counts as aboard, and is replanned from the stops that are left. So if she forgets, she counts as carried past her stop, and her relative sees the arrival of a train back.
- If staff remove her train, her section or the stop where she boarded while she's aboard, she gets `no_route` and no `exit` until she confirms where she is.
- If they remove her train or its stop after she has got off, her platform is the one that it had when she last asked for her instruction, or else when she got off. For a missed change, it's always the one that it had when she got off.

Where she can get off
- She can step off again where she boarded, until the train leaves.
- A section stays at its last stop. It's held at an earlier one only if every later stop was canceled by the end of the minute in which it's due to leave there, delays included. So staff can say that it's still there by reporting a late departure.
- If it had left by then, she gets `no_route` and her relative no estimate, until she confirms where she is or a report gives her somewhere to get off.
- Repeating a cancellation changes nothing, but one that's withdrawn and made again counts from the second time. One that was saved without a time counts as made in time.

Changes
- Her required minutes are the staff's walking time, scaled by her pace and rounded up, and never less than the minimum that she chose.
- She can't walk through a train. She changes coaches on the platform, at a stop that's long enough for it. That instruction's platform is the one where she steps out.
- Every change takes at least a minute, and a change of coaches takes the walk from a platform to itself.
- A listed walk applies both ways unless the way back is listed. If it's listed twice, the longer time counts. It counts even if a way by a third platform would be quicker.
- If her platform isn't known, as at the start, she's allowed the longest walk to the one that she needs.
- A platform that she confirms is taken as she spells it, so "04" gets none of the walks listed for "4".
- When she gets off, she's taken to set off for the platform that she was last told of in that station.
- If she's sent elsewhere during a walk, the new walk counts from then, and from the farther end of the old one. The same goes for any walk after she was told `no_route`.
- Once she has confirmed a platform, she can take any train there at once.

Minutes and seconds
- In the plan that she's following, and for her `exit`, a train is there for all of the minute in which it leaves. In any plan, so is her own train where her last plan had her leave it.
- In the plan that she's following, a change between the two platforms that she was told of counts from the start of the minute in which she steps off. Rule 1 counts from then for such a change and no other, so at worst she's sent on a walk of one minute with a second left.
- Everything else is timed to the second, including every walk that's new to her.

Step-free travel, while her profile has `step_free`
- A walk along one platform, or between two that one access lists, takes the staff's time, even if that access's lift is broken.
- Any other walk needs a working access at each end, and adds the extra seconds of both. She takes the quickest. On a tie, one without a lift wins, and then the first listed.
- From the hall she's allowed the longest walk, plus the access to her train's platform.
- Those totals are her walking time for required minutes and for learning her pace. A walk with no step-free way teaches nothing.
- Her last platform's access adds nothing to her expected arrival. She may ride past her destination and come back.
- A ride's `lifts` are those on the walk to it, in order, from the platform that she was last known to be on, or from the hall. A fallback's start from the missed train's platform. A lift that she takes at both ends is listed twice, and the list is empty if she may take stairs.
- `arrival_with_stairs` is the earliest arrival of a new plan. She has just been told to go nowhere, so its first walk counts from now, even if she was on it.
- A language with no `needs_stairs` template uses its `no_route`.
- An access without a lift always works, and so does a new lift. The same id in another station is another lift.

Plans
- A gain is only minutes of arrival at her destination. Fewer changes just break a tie.
- In a new plan, and in every fallback, each change is at the station with the most minutes to spare, of those where she could change between those two sections and leave the rest as it is. On a tie it's the first that she comes to. Minutes to spare are a change's `minutes` less its `required_minutes`.
- The earliest arrival and the fewest rides come before that. A plan that she's following, or that a fallback mends, isn't altered for it.
- A plan and its fallbacks use departures from the hour in which she can set off, and the 24 after it.
- A fallback is the best way onward from the missed train's platform, a minute after it has left. It's worked out afresh each time.
- A broken plan gives way to the last of its fallbacks that she can follow, unless another plan beats that by more than her threshold. A fallback is passed over if it would give her rides that she could skip, by staying aboard or by boarding a later train sooner.
- She's told to stay aboard until her stop is the next one. It's "early" if it comes before the stop where her previous plan had her leave this train, or if her section doesn't call at that stop.

Her `exit`
- Stepping out to change coaches counts as leaving the train. If her plan leaves it more than once, she gets the first of those stops that still counts.
- A ride that a confirmation has put behind her is no longer in her last plan, even if she then corrects that confirmation.
- Once her train has come in, `time` is the present minute. An exit is never called "early".

Pace
- Pace runs from 50 to 500 percent of the staff's walking times. If she sets it, learning goes on from there.
- A walk only teaches it if she was sent on it, between two known platforms, and its pace is in that range.
- A slower walk moves it halfway, and a faster one a quarter of the way. Unless she has missed a change, a walk that ends with boarding can only make it faster, since it includes the wait.
- For a miss, her required minutes are those of her profile when she boards. Another train, section or platform, or `no_route`, counts as being told something else, and a new time doesn't.
- A train that's held in the station hasn't left, so she can't miss it, and nor can she miss one that staff have removed.

Timetables and wording
- Times are whole minutes. A train has up to 8 sections of up to 200 stops, and a section calls at a station once, so a circular run is two trains.
- A delay is counted from the timetable, and is at most a day. One that would make the train arrive before it left is refused.
- A section has reports if any stop is canceled, or has a time or platform other than planned. Renaming a section makes it a new one.
- A past train is kept until staff remove or replace it. Each day of a national timetable takes about 10 MB of memory.
- A station's departures are listed for an hour either side of now, and stations are listed by id, 200 at a time.
- For "de-ch" the templates are those of "de-ch", else "de", else the staff's for "en", else built-in English ones. They show Swiss time with no date, even for a train tomorrow, and JSON has UTC.

Relatives
- Whoever has an invitation's token may use it, and it's shown once.
- When she deletes her account, its invitations end a moment after the reply.
- A relative sees the name of her destination, and whether she has arrived, along with the time.

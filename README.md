# Rail Journey Companion

An HTTP service that gives a rail traveler one instruction at a time. It revises her connections
from where she is, the section that she boarded and how fast she walks, keeps a fallback for each
train, and lets a relative see when she'll arrive. [NOTES.md](NOTES.md) has the rules in detail.

## Running it

    stet build
    ADMIN_NAME=admin ADMIN_PASSWORD='a long password' tmp/main

It listens on `HOST` and `PORT` (127.0.0.1:8080), and keeps its data in the folder `DATA` (data).
`HOSTS` lists the names that it answers to once it's deployed. In another shell:

```sh
call() { curl -s -X "$2" "127.0.0.1:8080$3" -H "Authorization: Bearer $1" ${4:+--json "$4"}; echo; }
token() { sed 's/.*"token":"\([^"]*\)".*/\1/'; }
staff=$(curl -s 127.0.0.1:8080/login --json '{"name":"admin","password":"a long password"}' | token)
ann=$(curl -s 127.0.0.1:8080/join --json '{"name":"ann","password":"another password"}' | token)

call $staff PUT /stations/bern '{"name":"Bern","walk_seconds":120,
  "walks":[{"from":"4","to":"9","seconds":300}]}'
call $staff PUT /stations/thun '{"name":"Thun","walk_seconds":90}'
call $staff PUT /trains/RE1-0603 '{"name":"RE1","sections":[{"name":"1-4","stops":[
  {"station":"bern","platform":"9","departure":"2030-06-03T10:36:00+02:00"},
  {"station":"thun","platform":"1","arrival":"2030-06-03T10:55:00+02:00"}]}]}'

call $ann PUT /journey '{"from":"bern","to":"thun","ready_at":"2030-06-03T10:00:00+02:00"}'
call $ann POST /journey/instruction  # In Bern, go to platform 9 for RE1 at 10:36, section 1-4.
call $ann POST /journey/boarding '{"train":"RE1-0603","section":"1-4","station":"bern"}'
call $staff POST /trains/RE1-0603/delays '{"station":"thun","minutes":4}'
call $ann POST /journey/instruction  # Stay aboard until Thun, at 10:59.

link=$(call $ann POST /journey/invitations '{"name":"Mum"}' | token)
curl -s 127.0.0.1:8080/arrivals/$link
```

## Routes
Bodies are JSON, and `?` marks a field that may be left out. An error is `{"error", "message"}`.

| A traveler | Sends | To |
|-|-|-|
| `POST /join`, `POST /login` | `name`, `password` | Get a bearer token |
| `POST /logout`, `DELETE /me` | `password?` | End the session, or the account and its data |
| `GET`, `PATCH /profile` | `language?`, `pace_percent?`, `min_change_minutes?`, `threshold_minutes?`, `step_free?` | See or change her settings, at first en, 100, 2, 5 and false |
| `PUT`, `GET`, `DELETE /journey` | `from`, `to`, `ready_at?` | Start a journey, see where she is, or remove it |
| `POST /journey/instruction` | | Revise the plan, and get the `instruction`, `expected_arrival`, `arrival_with_stairs`, `exit`, `plan_number` and `plan`, whose rides each have their `change`, `lifts` and `fallback` |
| `POST /journey/boarding` | `train`, `section`, `station` | Confirm that she's aboard |
| `POST /journey/arrival` | `station` | Confirm that she has got off, or has come to her first station |
| `POST /journey/platform` | `station`, `platform` | Confirm that she has reached a platform |
| `POST`, `GET /journey/invitations` | `name` | Invite a relative and get their `token`, or list invitations |
| `DELETE /journey/invitations/:id` | | Withdraw one |
| `GET /stations`, `/stations/:id`, `/stations/:id/departures`, `/stations/:id/lifts`, `/trains/:id`, `/templates/:language` | | Read what staff supplied. Pass the list's `next` as `?from=` |

A client asks for the instruction after each confirmation, and every so often in between. A relative
calls `GET /arrivals/:token`, with no account.

| Staff | Send |
|-|-|
| `PUT /stations/:id` | `name`, `walk_seconds` for any walk that isn't listed, `walks?` of `from`, `to`, `seconds`, and up to 200 `accesses?`. An access joins 1 to 32 `platforms` to the hall without stairs, and has `extra_seconds` (0 to 3,600) and `lift?` |
| `PUT /stations/:id/lifts/:lift` | `is_working` |
| `PUT`, `DELETE /trains/:id` | One dated run: `name`, `sections` of `name` and `stops`, and `clear_reports?`. A stop has `station`, `platform`, `arrival?`, `departure?`, `may_board?`, `may_alight?`. A train divides where its sections' stops differ |
| `POST /trains/:id/delays` | `station`, `minutes`, `section?`, `departure_only?` |
| `POST /trains/:id/platforms` | `station`, `platform`, `section?` |
| `POST /trains/:id/cancellations` | `station`, `section?`, `onward?`, `is_canceled?` (false restores it) |
| `PUT /templates/:language` | A text for each of `go_to_platform`, `board`, `stay_aboard`, `get_off`, `get_off_early`, `change_coaches`, `arrived` and `no_route`. It may use `{station}`, and all but the last two `{platform}`, `{time}`, `{train}` and `{section}`. There's also `needs_stairs?`, which may use `{station}` |
| `PUT /staff/:name` (the admin only) | `is_staff` |

## What staff need to know
- A delay replaces earlier ones from its stop onward, and reaches only the sections that call at its
  station.
- To cut a run short, cancel its stops, starting after the one where the train stands. Canceling only
  its first stop doesn't take off those who have boarded. Don't drop a last stop by sending the train
  again, since travelers are then told to get off at the one before, even if the train has left it.
- List every platform that an access serves. A platform that no access lists has only stairs.
- A train that's sent again keeps its reports, except that a corrected platform replaces a reported one.
  While it has any, it can't gain a section, and no section can gain a station. A section with reports
  can't be left out or renamed, or get other stations or times. Such a train is refused with 409
  `has_reports`, and nothing changes. With `clear_reports`, it's saved as sent, with no reports.
- A station that's sent again keeps its outages, and is refused in the same way if it leaves out a
  broken lift.

## The platform where she got off
Confirming an arrival names only the station. Until she confirms a platform, a train or another station,
she got off on whichever platform staff now give for her section's stop, even if they report it later.
Her plans, her lifts, her relative's estimate and learning her pace all go by it, and her walk still
counts from when it began.

Staff may be wrong. She can then get a later train or `no_route` for no good reason, or too little time.
She can put that right by confirming her platform, with `POST /journey/platform`.

## With no route, on a train
If she's aboard and gets `no_route`, `exit` has the `station`, `platform` and `time` at which to get off.
It's the stop where her last plan had her leave this train, or else her section's last stop, and only a
stop where she can still get off counts. It's null if there's none, and at all other times. Her text
goes on with `stay_aboard` for that stop, or `get_off` once it's the next one:

> No train to Thun is known from here. Please ask the staff. Stay aboard until Bern, at 10:30.

If she travels step-free, it's chosen among the stops whose platform has a working access. If there's
none, it's her destination if she can still get off there, or else the usual stop, and its platform then
has only stairs. An exit isn't a plan, so she has no expected arrival.

## Traveling step-free
While her profile has `step_free`, her plans and fallbacks use only lifts that work and ways that need
none, as far as the hall at her destination. A platform that no access lists has only stairs. Each
ride's `lifts` are those on the walk to it, in order. If she gets `no_route` and a plan with stairs would
get her there, `arrival_with_stairs` says when, and her text comes from `needs_stairs`.

It can't know how far she has come on a walk. One that's under way counts from when it began, at its
present length, and until she confirms where she is, each platform that she may be on needs a way. So
if a lift breaks just after she has used it, she may get a later train or `no_route`, until she confirms
her platform. If her platform isn't known, as at the start, she counts as in the hall until she confirms
one, wherever she has been sent.

## Learning from a missed change
Why she missed a train can't be known, so there's one rule. She has missed a change when all of this
is true, by the timetable as it stands when she boards:
- She confirmed getting off for a change that she was told of, between those same two platforms, and
  they're different platforms.
- From the minute in which she got off, it left her required minutes and at most 5 more. If she travels
  step-free, it has such a way, and those minutes include its lifts and ramps.
- That train left from that platform, with the stop not canceled, and she wasn't told anything else
  until its minute was over.
- After that minute she confirms boarding another train in that station, having confirmed no platform
  or other place in between.

That boarding raises her pace by a quarter, rounded up, to at most 500, and teaches nothing else. A
miss counts once.

The rule has limits. It takes her to be slow even if she stopped for coffee, let a full train go, or
confirmed getting off before the doors opened. It learns nothing from a miss with more than 5 minutes to
spare, from her first train, or if she doesn't confirm getting off. A quarter may be too little, so
she can miss the same change again. She can always set her pace with `PATCH /profile`.

## What's proved, checked and tested
The search for a plan isn't proved. Instead, every plan and fallback is **checked on every call**, before
she's told of it, and the request fails if the search proposed a bad one. The check is proved to accept
exactly the plans that she *can follow*, which [src/rules.stet](src/rules.stet) defines:
- Each change leaves at least her minimum, and enough whole minutes for the walk at her pace. So does
  the walk to the first train, from every platform that she may be on.
- She gets on and off only at stops that allow it and aren't canceled, except that she can step off
  again where she boarded.
- If she's aboard, the plan starts in her own section, and she gets off at a stop that it hasn't left.
  A section counts as staying at its last stop. It also stays at an earlier one, if all the later stops
  were canceled by the end of the minute in which it was due to leave.
- If she travels step-free, each walk is along one platform, is between two that one access lists, or
  has a working access at each end, whose extra seconds count. Her last platform has a working access,
  and so does her first if she starts from the hall. She doesn't change at her destination.
- The plan that she's already following gets two allowances of under a minute. Its trains are there
  for all of the minute in which they leave, and a change between the two platforms that she was told
  of counts from the start of the minute in which she steps off.
- Any other plan gets one. Where her last plan had her leave her train, she can get off for all of the
  minute in which it leaves. The walk from there is still timed to the second.

**Proved about her plan.**
- It's checked against her own saved position, pace, minimum and `step_free`, and against the saved
  timetable, walks and lifts. So is each fallback, but from the missed train's platform, a minute after
  it has left. That she gets a plan and fallbacks whenever there are any is only tested.
- Once she has got off, and until she confirms another place, her plan leaves her a way and enough time
  from the platform that staff now give for her section's stop. That her lifts and her pace go by that
  platform too is only tested.
- A walk that's new to her is timed by the real clock, with no allowance.
- No plan has her get off at a stop that her section had left before a later one was canceled. That
  takes a cancellation: a stop that staff drop by sending the train again doesn't count.
- No step-free plan needs stairs or a broken lift, from where she counts as being to the hall at her
  destination.
- A plan that she can follow is replaced only by one that arrives earlier by more than her threshold.
- A broken plan gives way to a saved fallback, unless another plan beats that by more than her
  threshold. It's the last fallback that she can follow and that gives her no ride that she could skip.
- What's saved is the plan and the changes that she was told of. A new walk starts no sooner than now.

**Proved about what she's told.**
- The instruction has the station, platform, time, train and section of her plan's next step, and its
  text has each of them in the template's place for it. For a change of coaches, the platform is the one
  where she steps out. Showing a time on a Swiss clock, choosing her language, and calling a stop
  "early" are only tested.
- She isn't told to get off while a stop comes before hers.
- The rides and fallbacks in the reply are the checked ones. The minutes shown for a change are only
  tested.
- A ride's `lifts` has no broken one, and is empty unless she travels step-free. That it has just those
  on her way, in order, is only tested.
- `arrival_with_stairs` is given only if she travels step-free and has no plan. It's the arrival of a
  checked plan with stairs, from where she is, and her text then comes from `needs_stairs` if her
  templates have it. That it's the earliest, and is given whenever there is one, is only tested.
- She has an `exit` exactly if she's aboard with no plan, and can still get off somewhere. It's the first
  such stop where her saved plan leaves this train, or else the last such stop of her section. It has
  that stop's platform and time, and her text ends with `stay_aboard` or `get_off` for it.
- If she travels step-free, only those of these stops count whose platform has a working access. If none
  has, it's her destination if that's one of them, and otherwise they all count.
- An `exit` leaves her saved plan, its number, its fallbacks and her position as they were. While she's
  due one, her relative gets no expected arrival.

**Proved about what she confirms.**
- A confirmation puts her where she says. Boarding the first ride of her plan keeps the plan, and getting
  off where a ride ends keeps every later ride. What any other boarding does to the plan is only tested,
  even if it's her next train and she just didn't confirm getting off. So is that her first walk starts
  when she confirms coming to her first station.
- A missed change adds a quarter to her pace, up to 500, and never makes her faster. No other boarding
  slows her, and a repeated one teaches nothing. Deciding that she missed a change is only tested.
- The formula for learning from a walk gives a pace between her old one and that of the walk. Timing the
  walk, and that her pace is then set by that formula, are only tested.

**Proved about what staff send.**
- A report that's accepted changes the stops that it's about and no others. It reaches only sections that
  call at its station. A cancellation keeps the time at which it was first made, and one that was saved
  without a time counts as made in time.
- A train that's sent again gets the timetable that was sent. Each section that it already had keeps its
  delays and cancellations, and its reported platforms except where the platform was corrected. While
  it has any reports, it gains no section, and no section gains a station. A train with none is never
  refused for this. That a corrected platform replaces a reported one, that other changes to a train with
  reports are accepted, and `clear_reports` are only tested.
- A report on a lift changes that lift and nothing else. A station that's sent again keeps its outages,
  and is refused exactly if it leaves out a broken lift. The list of lifts is only tested.

**Proved about who sees and changes what.**
- A traveler's record is opened only for her, or to work out her expected arrival for a relative. That a
  token leads to the traveler who made the invitation, and to nobody once it's withdrawn, is only tested.
- While she can follow her plan, her relative sees that plan's arrival. That they see its replacement's
  once it's broken is only tested.
- Replacing or removing a journey ends its invitations.
- On every route, only staff change the timetable, the lifts and the templates, a traveler changes only
  her own rows, and no station is removed. Signing in and appointing staff are only tested.

**Where the proofs stop.** They go by where she last confirmed that she was, and by what staff have
reported. It's only tested that each route passes on the caller, the clock and the request's fields,
and saves and sends the result. A report that comes in during a search shows in the next reply. The
proofs assume that the store works as it says, and don't rule out that a request fails.

**Checked on every change to the data.** A train calls only at known stations, and a journey has at
most 100 invitations.

**Only tested.**
- The search finds the earliest arrival with the fewest rides. It's compared with a planner that
  tries every sequence of rides, with and without stairs.
- In a new plan or a fallback, each change is at the station where she has the most minutes to spare
  between those two sections. On drawn railways, an observer tries every other station.
- On drawn journeys with delays, new platforms, cancellations, extra trains, broken lifts, early and
  late starts, wrong sections, missed trains, late confirmations and late reports, an observer with a
  planner of its own judges every plan, fallback, exit and instruction. These call the planner directly,
  and don't learn her pace.
- On drawn changes on the real server, a diary of what she did and heard judges whether she missed one.
  Those take the stairs, so learning her pace on step-free walks has only examples.
- No reply to anyone else shows that she's on a journey, and a relative's doesn't show where she is.
- Simultaneous requests, crashes and disk faults.
- With 1,600 stations and 11,520 trains a day, a plan of eight rides with its fallbacks takes about
  0.1 s, with or without stairs.

# Rail Journey Companion

This is an HTTP service that gives a rail traveler one instruction at a time. Staff supply the
timetable and report what goes wrong, and she confirms each boarding and arrival. The service revises
her connections from where she is, the section that she boarded and how fast she walks. It keeps a
fallback for each train, and lets a relative see when she'll arrive.

## Running it

    stet build
    ADMIN_NAME=admin ADMIN_PASSWORD='a long password' tmp/main

It listens on `HOST` and `PORT` (127.0.0.1:8080), and keeps its data in the folder `DATA` (data).
`HOSTS` lists the names that it answers to once it's deployed. Run this in another shell to supply a
train, guide a traveler onto it, report a delay, and see what her relative sees:

```sh
call() { curl -s -X "$2" "127.0.0.1:8080$3" -H "Authorization: Bearer $1" ${4:+--json "$4"}; echo; }
token() { sed 's/.*"token":"\([^"]*\)".*/\1/'; }
staff=$(curl -s 127.0.0.1:8080/login --json '{"name":"admin","password":"a long password"}' | token)
ann=$(curl -s 127.0.0.1:8080/join --json '{"name":"ann","password":"another password"}' | token)

call $staff PUT /stations/bern '{"name":"Bern","walk_seconds":120,
  "walks":[{"from":"4","to":"9","seconds":300}]}'
call $staff PUT /stations/thun '{"name":"Thun","walk_seconds":90}'
call $staff PUT /trains/RE1-0603 '{"name":"RE1","sections":[{"name":"1-4","stops":[
  {"station":"bern","platform":"9","departure":"2030-06-03T10:36:00+02:00"},
  {"station":"thun","platform":"1","arrival":"2030-06-03T10:55:00+02:00"}]}]}'

call $ann PUT /journey '{"from":"bern","to":"thun","ready_at":"2030-06-03T10:00:00+02:00"}'
call $ann POST /journey/instruction  # In Bern, go to platform 9 for RE1 at 10:36, section 1-4.
call $ann POST /journey/boarding '{"train":"RE1-0603","section":"1-4","station":"bern"}'
call $staff POST /trains/RE1-0603/delays '{"station":"thun","minutes":4}'
call $ann POST /journey/instruction  # Stay aboard until Thun, at 10:59.

link=$(call $ann POST /journey/invitations '{"name":"Mum"}' | token)
curl -s 127.0.0.1:8080/arrivals/$link
```

## How she's guided
She is where she last confirmed, whatever the plan or the timetable says. Confirming an arrival names
only the station. Until she confirms a platform, a train or another station, she got off on whichever
platform staff now give for her section's stop, even if they report it later. Her plans, her lifts, her
relative's estimate and learning her pace all go by it. The service can't know how far she has come on
a walk, so one that's under way counts from when it began, at its present length.

While her profile has `step_free`, her plans use only lifts that work and ways that need none, from
each platform that she may be on. If her platform isn't known, as at the start, she counts as in the
hall until she confirms a platform or a train, wherever she has been sent.

So if staff give the wrong platform, or a lift breaks just after she has used it, she can get a later
train or `no_route` for no good reason. A wrong platform can also leave her too little time. She can put
either right by confirming her platform.

When she gets `no_route` and a plan with stairs would get her there, `arrival_with_stairs` says when,
and her text comes from `needs_stairs`. If she's aboard, `exit` has the `station`, `platform` and `time`
at which to get off, or is null if there's nowhere. Of the stops where she can still get off, it's the
one where her last plan had her leave this train, or else the last. If she travels step-free, only those
whose platform has a working access count. If none has, it's her destination if that's one of them, and
otherwise they all count. An exit isn't a plan, so she has no expected arrival. Her text goes on with
`stay_aboard` for that stop, or `get_off` once it's the next one:

> No train to Thun is known from here. Please ask the staff. Stay aboard until Bern, at 10:30.

The service learns her pace from the walks that she confirms, and from the changes that she misses. She
has missed one when all of this is true, by the timetable as it stands when she boards:
- She confirmed getting off for a change that she was told of, between those same two platforms, and
  they're different platforms.
- From the minute in which she got off, it left her required minutes and at most 5 more. If she travels
  step-free, it has such a way, and those minutes include its lifts and ramps.
- That train left from that platform, with the stop not canceled, and she wasn't told anything else
  until its minute was over.
- After that minute she confirms boarding another train in that station, having confirmed no platform
  or other place in between.

That boarding raises her pace once, by a quarter, rounded up, to at most 500, and teaches nothing else.
It takes her to be slow even if she stopped for coffee, let a full train go, or confirmed getting off
before the doors opened. Missing her first train teaches nothing. A quarter may be too little, so she
can miss the same change again, but she can always set her pace with `PATCH /profile`.

[NOTES.md](NOTES.md) has the finer rules.

## Routes
Bodies are JSON, and `?` marks a field that may be left out. An error is `{"error", "message"}`.

| A traveler | Sends | To |
|-|-|-|
| `POST /join`, `POST /login` | `name`, `password` | Get a bearer token |
| `POST /logout`, `DELETE /me` | `password?` | End the session, or the account and its data |
| `GET`, `PATCH /profile` | `language?`, `pace_percent?`, `min_change_minutes?`, `threshold_minutes?`, `step_free?` | See or change her settings, at first en, 100, 2, 5 and false |
| `PUT`, `GET`, `DELETE /journey` | `from`, `to`, `ready_at?` | Start a journey, see where she is, or remove it |
| `POST /journey/instruction` | | Revise the plan, and get the `instruction`, `expected_arrival`, `arrival_with_stairs`, `exit`, `plan_number` and `plan`, whose rides each have their `change`, `lifts` and `fallback` |
| `POST /journey/boarding` | `train`, `section`, `station` | Confirm that she's aboard |
| `POST /journey/arrival` | `station` | Confirm that she has got off, or has come to her first station |
| `POST /journey/platform` | `station`, `platform` | Confirm that she has reached a platform |
| `POST`, `GET /journey/invitations` | `name` | Invite a relative and get their `token`, or list invitations |
| `DELETE /journey/invitations/:id` | | Withdraw one |
| `GET /stations`, `/stations/:id`, `/stations/:id/departures`, `/stations/:id/lifts`, `/trains/:id`, `/templates/:language` | | Read what staff supplied. Pass the list's `next` as `?from=` |

A client asks for the instruction after each confirmation, and every so often in between. A relative
calls `GET /arrivals/:token`, with no account.

| Staff | Send |
|-|-|
| `PUT /stations/:id` | `name`, `walk_seconds` for any walk that isn't listed, `walks?` of `from`, `to`, `seconds`, and up to 200 `accesses?`. An access joins 1 to 32 `platforms` to the hall without stairs, and has `extra_seconds` (0 to 3,600) and `lift?` |
| `PUT /stations/:id/lifts/:lift` | `is_working` |
| `PUT`, `DELETE /trains/:id` | One dated run: `name`, `sections` of `name` and `stops`, and `clear_reports?`. A stop has `station`, `platform`, `arrival?`, `departure?`, `may_board?`, `may_alight?`. A train divides where its sections' stops differ |
| `POST /trains/:id/delays` | `station`, `minutes`, `section?`, `departure_only?` |
| `POST /trains/:id/platforms` | `station`, `platform`, `section?` |
| `POST /trains/:id/cancellations` | `station`, `section?`, `onward?`, `is_canceled?` (false restores it) |
| `PUT /templates/:language` | A text for each of `go_to_platform`, `board`, `stay_aboard`, `get_off`, `get_off_early`, `change_coaches`, `arrived` and `no_route`. It may use `{station}`, and all but the last two `{platform}`, `{time}`, `{train}` and `{section}`. There's also `needs_stairs?`, which may use `{station}` |
| `PUT /staff/:name` (the admin only) | `is_staff` |

## What staff need to know
- A delay replaces earlier ones from its stop onward, and reaches only the sections that call at its
  station.
- To cut a run short, cancel its stops, starting after the one where the train stands. Canceling only
  its first stop doesn't take off those who have boarded. Don't drop a last stop by sending the train
  again, since travelers are then told to get off at the one before, even if the train has left it.
- List every platform that an access serves. A platform that no access lists has only stairs.
- A train that's sent again keeps its reports, except that a corrected platform replaces a reported one.
  While it has any, it can't gain a section, and no section can gain a station. A section with reports
  can't be left out or renamed, or get other stations or times. Such a train is refused with 409
  `has_reports`, and nothing changes. With `clear_reports`, it's saved as sent, with no reports.
- A station that's sent again keeps its outages, and is refused in the same way if it leaves out a
  broken lift.

## What's proved and what's only tested
The search for a plan isn't proved. Instead, every plan and fallback is **checked on every call**, before
she's told of it, and the request fails if the search proposed a bad one. That check is proved to use
her own saved position and profile and the saved timetable, and to accept exactly the plans that she
can follow, as [src/rules.stet](src/rules.stet) defines them. Each number below is that of a rule in
[NOTES.md](NOTES.md) that must always hold.

| Rule | Proved | Only tested |
|-|-|-|
| 1. Time for each walk | Each walk leaves her minimum, and enough whole minutes at her pace, with its lifts and ramps. That holds from every platform that she may be on, including the one that staff now give for the train that she left. A change that she was told of may count from the start of the minute in which she steps off, but a walk that's new to her is timed to the second. | The minutes that are shown for a change are right. Her first walk starts when she confirms coming to her first station. |
| 2. Where she gets off | If she's aboard, her plan starts in her own section. She gets on and off only at stops that allow it and aren't canceled, though she can step off where she boarded. No plan or `exit` uses a stop that her section has left, even if the rest of its run was canceled afterward. A section counts as staying at its last stop. | A stop is called "early" when NOTES.md says. |
| 3. Keeping her plan | A plan that she can follow is replaced only by one that arrives earlier by more than her threshold. So is the saved fallback that mends a broken plan. Boarding her plan's first ride keeps the plan, and getting off where a ride ends keeps every later ride. | Any other boarding keeps the rides that are still ahead of her. |
| 4. A plan and fallbacks | She can follow each fallback from the missed train's platform, a minute after it has left. | She gets a plan and fallbacks whenever there are any. A new one has the earliest arrival, the fewest rides and the easiest changes. |
| 5. Her privacy | Only she changes her rows. Her record is opened only for her, or to work out her expected arrival for a relative, which is that of her plan while she can follow it. Replacing or removing a journey ends its invitations. | Signing in works. A token leads to the traveler who made the invitation, and to nobody once it's withdrawn. Nobody else can tell that she's on a journey. A relative can't tell where she is, and sees the arrival of a broken plan's replacement. |
| 6. Staff only | On every route, only staff change the stations, trains and templates, and no station is removed. | Only the admin appoints staff. |
| 7. Reports stay | A report changes only the stops or the lift that it's about. A train that's sent again keeps its delays and cancellations, gains no section or station while it has reports, and is never refused for this if it has none. A station keeps its outages, and is refused exactly if it leaves out a broken lift. | A corrected platform replaces a reported one, other changes to a train with reports are accepted, and `clear_reports` drops them. The list of lifts is right. |
| 8. Her pace | A missed change adds a quarter, up to 500, and never makes her faster. No other boarding slows her, and a repeated one teaches nothing. The formula for a walk gives a pace between her old one and the walk's. | A miss is recognized. A walk is timed from the right platform, and sets her pace by that formula. |
| 9. No stairs | No step-free plan or fallback needs stairs or a broken lift, from where she counts as being to the hall at her destination. A ride's `lifts` has no broken one. An `arrival_with_stairs` is that of a checked plan, and is given only if she's step-free with no plan. | `lifts` has just those on her way, in order. `arrival_with_stairs` is the earliest, and is given whenever there is one. |
| 10. Her `exit` | She has one exactly if she's aboard with no plan, and can still get off somewhere. It's the stop that's described above. It leaves her saved plan and position as they were, and her relative gets no expected arrival. | |
| 11. A step-free `exit` | It has a working access if any stop where she can still get off has one. | |
| What she's told | The instruction has the station, platform, time, train and section of her plan's next step, each in the template's place for it. She isn't told to get off while a stop comes before hers. The rides in the reply are the checked ones, and that plan is what's saved. A confirmation puts her where she says. | Times are shown on a Swiss clock, and the text is in her language. |

The proofs go by where she last confirmed that she was, and by what staff have reported. A report that
comes in during a search shows in the next reply. They assume that the store works as it says, and don't
rule out that a request fails. That a train calls only at known stations, and that a journey has at most
100 invitations, is checked on every change to the data.

The tests cover the rest, in these ways:
- The search is compared with a slow planner that tries every sequence of rides (src/model.tests).
- On drawn journeys with every kind of trouble, an observer with a planner of its own judges each plan,
  fallback, exit and instruction (src/disruptions.tests). These call the planner directly, and don't
  learn her pace.
- On drawn changes, a diary of what she did and heard judges whether she missed one
  (src/drawn_misses.tests). Those take the stairs, so learning on step-free walks has only examples.
- Scenes on the real server show that each route passes on the caller, the clock and the request's
  fields, and saves and sends the result. Some have simultaneous requests, crashes and disk faults.
- test/run.stet runs the built server with 1,600 stations and 11,520 trains a day. A plan of eight rides
  with its fallbacks takes about 0.1 s, with or without stairs.

To run the proofs and the tests, use `stet prove --thorough` and `stet test --thorough --scripts`.

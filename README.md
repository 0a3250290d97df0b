# Pipe Before It's Needed

This is an HTTP service for supplying a vessel that lays a seabed pipeline. The vessel uses numbered
sections of several types in a fixed order, and has little room on deck. So the service gives each
contracted supply boat a load that's stacked in the order that the vessel will use it.

A **superintendent** sets out the line, stocks the port and posts trips. A **captain** claims a trip,
and gets a load for their own boat and arrival time. The **vessel** reports each section that it
lifts, lays or rejects. As it does, and as captains report delays, the unclaimed loads adjust, and a
forecast says when and for which type the work would first stop. The superintendent can also have
some extra sections, called **spares**, kept on deck so that a rejection needn't stop the work.

NOTES.md has the finer rules, and AGENTS.md says where things go in the code.

## Running it
Build and start the server with these commands:

```sh
stet build
export FOUNDER_KEY=$(openssl rand -hex 16)
tmp/main 2> server.log &
```

It listens on `HOST` and `PORT` (127.0.0.1:8080) and keeps its data in the folder `DATA` (./data). Set
`HOSTS` to the names that it should answer to.

`FOUNDER_KEY` is a random secret of at least 20 characters, which you give to those who may create
projects. If it's unset or empty, nobody can create one, and the existing ones carry on. If it's too
short, the server doesn't start.

## A first job
Once the server prints `ready 8080`, run this in the same shell. It needs curl, jq and GNU date,
and a server that has no data yet. Sue is the superintendent, Cal is a captain and Val is the vessel.

```sh
S=http://127.0.0.1:8080
join() { curl -s $S/join --json '{"name": "'$1'", "password": "a long password"}' | jq -r .token; }
as() { token=$1; shift; curl -s -H "Authorization: Bearer $token" "$@"; }
hours() { date -u -d "+$1 hours" +%FT%TZ; }
sue=$(join sue) val=$(join val) cal=$(join cal)
boat='{"max_weight_kg": 40000, "stacks": 2, "stack_height": 2}'

# Sue sets out a line that starts in six hours, appoints the crew, stocks the port and posts a trip.
P=$S/projects/$(as $sue $S/projects -H "Founder-Key: $FOUNDER_KEY" --json '{
  "name": "North", "deck_space": 2, "seconds_per_section": 600, "starts": "'$(hours 6)'",
  "types": [{"name": "plain", "weight_kg": 9000}, {"name": "anode", "weight_kg": 11000}],
  "line": [{"type": "plain", "count": 3}, {"type": "anode", "count": 1}, {"type": "plain", "count": 3}]
}' | jq -r .id)
as $sue -X PUT $P/crew/val --json '{"role": "vessel"}' > /dev/null
as $sue -X PUT $P/crew/cal --json '{"role": "captain", "boat": '"$boat"'}' > /dev/null
as $sue $P/sections --json '{"type": "plain", "numbers": [1, 2, 3, 4, 5, 6]}'
as $sue $P/sections --json '{"type": "anode", "numbers": [101]}'
T=$P/trips/$(as $sue $P/trips --json '{"arrives": "'$(hours 4)'", "boat": '"$boat"'}' | jq -r .id)

# Cal claims it and gets two stacks. He is then delayed, so the work would have to wait for him.
as $cal $T/claim --json '{"arrives": "'$(hours 5)'"}' | jq -c '[.stacks[] | map(.number)]'
as $cal $T/delay --json '{"arrives": "'$(hours 8)'"}'
as $sue $P/forecast | jq -c '.first_stop | {position, type, cause}'

# His boat comes alongside. Val rejects the first section, and lays the one that's advised instead.
as $val -X POST $T/arrive
as $val -X POST $P/sections/1/lift
as $val -X POST $P/sections/1/reject
as $val $P/forecast | jq -c .next.lift
as $val -X POST $P/sections/2/lift
as $val -X POST $P/sections/2/lay

# That met the need which the rejection left. The line now lacks a trip for its third section.
as $sue $P/replacements | jq -c '.replacements[] | {rejected, replaced_by}'
as $sue $P/forecast | jq -c '{laid} + (.first_stop | {position, type, cause})'
```

It prints this:

```
[[1,3],[2,101]]
{"position":1,"type":"plain","cause":"late_boat"}
[2]
{"rejected":1,"replaced_by":2}
{"laid":1,"position":3,"type":"plain","cause":"no_trip"}
```

## Routes
`POST /join` and `/login` take a name and a password, and return a token, which `POST /logout` ends.
`POST /projects` makes the caller a new project's superintendent, and `GET /projects` lists theirs.
The rest begin with `/projects/ID`:

| Who | Route | Does |
|-|-|-|
| All crew | `GET` | Shows the types, the line, the pace, the start and the deck space |
| Superintendent | `GET /crew`, `PUT` or `DELETE /crew/NAME` | Lists, appoints or dismisses the crew |
| Superintendent | `POST /sections` | Adds numbered sections to the port's stock |
| Superintendent | `DELETE /sections/N` | Removes a section that's in port |
| Superintendent | `PUT /spares` | Says how many spares of each type to keep on deck |
| Superintendent | `POST /trips`, `DELETE /trips/ID` | Posts a trip, or cancels an unclaimed one |
| All crew | `GET /trips`, `GET /trips/ID` | Shows the board. Each stack is listed from the top down |
| Captain | `POST /trips/ID/claim` | Claims a trip, and returns its load |
| Its captain, superintendent | `POST /trips/ID/delay` | Gives a new arrival time. A superintendent's also takes back an arrival |
| Its captain, superintendent | `POST /trips/ID/release` | Puts what's on the boat back in port |
| Vessel | `POST /trips/ID/arrive` | Says that the boat is alongside |
| Vessel | `POST /sections/N/lift` | Moves a section from the top of a stack to the deck |
| Vessel | `POST /sections/N/lay`, `/reject`, `/return` | Lays a section from the deck, rejects it or sends it to port |
| Superintendent, vessel | `GET /sections`, `GET /sections/N` | Says where each section is |
| Superintendent, vessel | `GET /replacements` | Lists the needs that rejections left |
| Superintendent, vessel | `GET /forecast` | Gives the first stop, the next lifts, and each type's supply |
| Superintendent | `PATCH` | Changes the pace, the start or the deck space |

A refusal is `{"error": CODE, "message": …}`. Lists of projects, sections and replacements take a
`?limit=` of 1 to 200, and `?from=` with the `next` of the page before.

A write that's repeated with the same `Idempotency-Key` header within a day takes effect once. It gets
its first reply, even one that shows a section which has since been removed. But it's refused if that
reply shows something of a project where the caller has since lost the job.

### Setting up a project
Creating a project takes the server's key in a `Founder-Key` header, even for a repeat, or it gets 403
`not_allowed`. The key opens no project, and no other route needs it.

The superintendent appoints each of the crew by their account's name, as a `superintendent`, a `vessel`
or a `captain`. A captain is contracted with a boat. Sections are then entered in port, a type at a
time. If one of a delivery's numbers is taken, it gets 409 `number_taken` and adds nothing.

### Keeping spares
`PUT /spares` takes `{"spares": [{"type": "plain", "count": 2}]}`, at any time, and replaces the
whole list. A type that's left out has a count of 0, as in a new project. The counts have to total
less than `deck_space`. A bad list gets 400 `too_many_spares`, `unknown_type` or `duplicate_type`.

Unclaimed loads then bring the spares that are missing. Each has `"spare": true` in its load, and
once claimed also under `/sections`.

### Posting and claiming trips
The superintendent posts each trip with an arrival time and a size of boat. While the trip is `open`,
the board shows the load that it would get, whose sections are still in port. Each is labeled with the
`position` in the line that it's for.

A claim builds the load for the captain's own boat and time, moves its sections to that boat, and
fixes it. The trip is then `claimed`. If there's nothing for that boat to bring at that time, the claim
gets 409 `nothing_to_carry`. A delay leaves the load as it is, and an open trip may cover for it.

When its time passes, an open trip is `lapsed`. It has no load, but can still be claimed for a new
time. A claimed one is `overdue`, until it arrives, is given a new time or is released.

### Laying the line
The vessel reports a boat's arrival, which makes its trip `alongside`. Before each lay, it lifts the
forecast's advice, which is `next.lift` and then `next.lift_spares`. Both are empty while an open
trip's load has the section for the next position, so ask again once that trip is claimed, is canceled
or lapses. A trip leaves the board when its last section is lifted.

The vessel lays, rejects or returns each section from the deck. It should lay a spare only if it has
no other section of that type on deck. A rejection leaves one replacement need, which is met by the
next section of that type to be laid.

### Reading the forecast
The forecast has three stops, and each is null if the line would be finished. A stop's `cause` is
`late_boat`, `buried`, `deck_full`, `no_trip` or `no_stock`. All three count on spares, and allow for
their room.
- `first_stop` supposes that every open trip is claimed as it's posted.
- `first_stop_if_nobody_claims` supposes that none is.
- `first_stop_without_overdue` also supposes that no overdue boat ever comes, so it says how long
  those can be waited for. It's null if none is overdue.

The first two stops, the loads and the advice all count on a boat that's overdue, which is listed in
`overdue_trips`. To have a trip cover for such a boat, give it a new time or release it.

Each of the forecast's `types` says where that type's sections are. It also has `spares_wanted`, the
numbers in `spares_on_deck` and the count `spares_on_boats`. Its `on_deck` and `on_boats` include
those spares.

### Changing the pace, the start or the deck
`PATCH /projects/ID` takes any of `seconds_per_section`, `starts` and `deck_space`, before or during
the work, and returns 204. Each has the same form and range as in a new project, one that's left out
stays as it is, and any other field gets 400. A deck that's too small for the sections now on it gets
409 `deck_full`, so lay or return some first. One that isn't larger than the counts of spares together
gets 409 `too_many_spares`, so lower those first. A refusal changes nothing.

The unclaimed loads, the forecast and the vessel's reports go by the new figures at once, and claimed
loads stay as they are. Once a section has been laid, `starts` has no effect on the plan.

### Putting things right
**If a section was entered by mistake,** remove it with `DELETE /sections/N`. It has to be in port, even
if an open trip offers it, or the removal gets 409 `not_in_port`. It's then as if it had never been
entered, and its number is free for any type. Removing one neither creates nor meets a replacement need.

**If a boat won't bring its load,** release its trip. A trip that's released at sea is back on the
board, for its posted time and boat. One that's released while alongside is over.

**If the vessel reports the wrong boat alongside,** a superintendent's delay puts it back at sea. It's
then a claimed boat like any other, due at the new time with what's still on it. Whatever was lifted
stays where it is. Its captain's delay gets 409 `alongside`.

**If a captain has to go,** `DELETE /crew/NAME?release=true` releases their trip and dismisses them in
one step, so that they can't claim it again in between. Without that query, dismissing a captain who
has a claimed trip gets 409 `has_trip`. For someone with no trip, it's an ordinary dismissal.

## Limits
**Accounts and projects**
- **A password can't be changed or reset.** Appoint a second superintendent, or a project whose only
  one loses their password can't be managed again.
- **A token ends 30 days after its login,** even if it's used every day. An account has at most 20,
  so one more login ends the token that has gone unused for longest.
- **An appointment needs no consent,** and nobody can leave by themselves. So any superintendent can
  put their project in your list.
- **Projects are never removed,** and an account can create 20 in its life.
- **Projects know nothing of each other,** so a captain can hold a full load in each. The
  superintendent has to see to it that a boat isn't working for two at once.
- **Sizes are limited.** A project has at most 50 types, a line of 100,000, 200,000 sections (5,000 in
  a request), 200 crew, 40 trips at once, a deck of 1,000 and a day for each section. Times are within
  ten years of now.

**Boats and reports**
- **Only the superintendent posts trips,** so a captain can't offer one.
- **A stack limit is a number of stacks and a height,** of at most 40 and 15. There's no way to say
  that one type can't lie on another, and all sections of a type weigh the same.
- **A boat lies alongside until it's empty or sent back.** The plan sets no limit on that wait.
- **A claimed load isn't restacked.** After a delay or a rejection, a section may lie beneath one
  that's now needed later, and a smaller deck may lack the room to dig for it. Release the trip and
  claim it again for a new load. If the boat is alongside, releasing ends its trip, so post another.
- **A release takes effect on the captain's word.** Its sections count as in port at once, wherever
  they really are, and another captain can claim them.
- **An arrival can't be taken back once the boat's last section has been lifted,** since that ends
  its trip.
- **A lay can't be taken back.** A section that was reported laid by mistake, or that fails a test
  afterwards, can't be rejected or returned.

**The plan**
- **The plan isn't always the best possible.** It goes a position at a time and never looks back, so
  it can foretell a stop that other lifts or loads would avoid. If the first of two boats takes a
  light section, a heavy one may then fit on neither.
- **A boat that comes early, or a vessel that runs late, can be advised into a jam.** Either can turn
  the advice to another boat, and leave a section that's needed later `buried`, though `first_stop` was
  null. That's likeliest on a small deck. Read the forecast again after an arrival or a slip in pace.
  The way out is to lift what's in the way, and return it.
- **A deck that's full of the wrong type empties the open loads,** until the vessel returns something.
  Meanwhile the forecast says `deck_full`, and a claim gets 409 `nothing_to_carry`.
- **A forecast is for the figures of its time.** A new pace, start or deck can bring the stop forward,
  so read it again after a change.
- **Spares take room,** on boats and on deck, and don't give way to sections for later positions. So
  setting a count can bring a stop forward. So can laying a spare, since its replacement may push a
  section off an open trip. `first_stop` goes by the open loads as they are now.

## Memory
All of the data is held in memory. Set the server's limit with `STET_MEMORY`, as in `STET_MEMORY=1G`.
Otherwise it's the container's or the machine's.

**Allow 128 MB for the server, and 64 MB more for each project of the largest size,** which has
200,000 sections. That leaves room to work in. Such a project stores about 18 MB, at some 75 bytes a
section, and twice that if every section is rejected. A project is never removed, so count the
finished ones too. An account takes up to 8 KB with its sign-ins, and a write with an
`Idempotency-Key` keeps about 500 bytes and its reply for a day.

Anyone who can reach the server can sign up, and accounts have no cap and are never removed. So
**sign-ups can slowly fill a server that's open to strangers.** One address can make 600 accounts an
hour, which could fill 256 MB in under two days, and more addresses would be quicker.

**One of the crew can fill the memory too,** by making many writes that each have a new
`Idempotency-Key`. Another project's reports may then get 507 if they have such a key, and a repeat
may get 409 `already_done` in place of its first reply.

The log warns when half of the limit is used. At three quarters, memory has run out for every
project. Writes that add data, such as a vessel's lay or rejection, get 507 and aren't saved. Large
requests, such as a long line's forecast, may get 503 or 500, and soon nobody can sign in. Nothing
that was saved is lost. Restart the server with a higher limit, and send the refused reports again.

## What is proved, and what is only tested
`stet prove --thorough` checks the proofs, and `stet test --thorough --scripts` runs the tests.

The proofs say what can never happen, and not that a good request is accepted. They cover the loads
that are planned and stored, but not the replies that show them, or the forecast. They take the server
library's word for its store and its sign-in. Those about stored data start from an empty store, and
cover every route, including any that's added later.

**Proved**
- **Limits.** No load, claimed or not, is too heavy for its boat, or has too many stacks or too high a
  stack. That goes by the project's weight for each type. A claimed load's boat is its captain's
  contracted one, and a captain has one load at a time in a project.
- **Stacking.** Each section in a load is labeled with a position in the line. None lies beneath one
  with a later position, and only a spare lies beneath one with the same position. When a section is
  offered or claimed, its position takes its type and is still to be laid. A claimed load keeps its
  labels, so after a delay or a rejection the vessel may need its sections in another order.
- **Spares.** The planner adds no spare that takes its type past its count, in one load or in all the
  board's offers together. That includes the spares that it's told are on deck and on claimed boats.
  Only a superintendent sets the counts, and they always total less than the deck's space.
- **One place.** A section leaves the records only when a superintendent removes it from port. It goes
  from port to a boat to the deck, or from either of those back to port. It's laid or rejected only
  from the deck, and then stays so. A claimed load lists just the sections on its boat, once each.
  Unclaimed loads have only sections that are in port, and none twice.
- **Needs.** Rejecting a section creates one open need, for its type. Nothing else creates a need,
  and nothing removes one. Each lay meets one open need of its type, if there is one, and a need is
  met only once. That it's the oldest is only tested.
- **The line.** A section is laid only at the next position, and only if that takes its type. "Next"
  goes by a stored count of laid sections. That no position is skipped rests on that count, which is
  checked on every change but isn't proved.
- **The deck** never holds more than its space, even when it's made smaller.
- **Figures.** Only a project's superintendent changes its pace, start or deck space, and that changes
  no claimed load or arrival time. A project's name, types and line never change.
- **Who can change what.** Sections, trips and the crew are changed only by those whom the table of
  routes lists for that job. Only the vessel says that a boat is alongside, and only a superintendent
  puts it back at sea with its load.
- **Who can see what.** Each `GET` in that table succeeds only for the roles listed there. So does
  appointing someone, or posting or claiming a trip, even as a repeat. No route can open a project's
  stored records for anyone outside its crew. That leaves out their keys and counts, such as which
  sections are in port, so keeping those private is only tested.
- **The key.** No route creates a project until that request has passed the check of the key. That
  accepts only what has the key's SHA-256 hash, and nothing if there's no key. That the check is given
  the real setting and the request's header is only tested.

**Checked on every change,** which isn't saved if it fails
- The count of laid sections agrees with the sections themselves, and the quotas on projects, crew,
  sections and trips are kept.
- No claim adds a spare that takes its type past its count, going by the stored sections. A section
  becomes a spare only as it's claimed, and stays one until it's laid, rejected or back in port.
- Most of the proved rules about stored data are checked too, in src/state_rules.stet.

**Only tested**
- Tests show that valid requests are accepted, that a report acts on the section or trip that it
  names, and that the figures saved are the ones that were sent.
- They check what the replies say, including the loads on the board and in the reply to a claim.
- They check that the planner is given the real pace, start, deck and spares, and each open trip's
  posted boat.
- Which sections go on which boat, how unclaimed loads adjust, and the forecast are compared with a
  plain count of the pipe. All three stops are compared with a model that acts out the work until it's
  stuck. For `first_stop`, it draws a line, a deck and some trips, and claims those as posted. For
  `first_stop_without_overdue`, one or two boats then never come, though the advice counts on them.
  The pace, the start and the deck may be changed at any point before the forecast is read. The work
  can stop sooner than foretold if a boat comes early, or the vessel falls behind its pace.
- Lifting as advised, in the order given, changes no open trip's load and not `first_stop`.
- The model checks which spares are loaded, lifted and used. It works out `next.lift_spares` for
  itself, and lays a spare only when it can reach nothing else.
- Loads which are in time and in the line's order aren't jammed by boats that were loaded for less of
  it, so long as the deck has room for every spare and one more section. In other cases, the advice
  isn't always the best that there is. A tie between two boats goes to the last claimed.
- Whoever can sign up can be appointed and dismissed, and another project can't change the reply to a
  repeat. A dismissal with `release=true` does both or neither, whatever the captain does at the same
  time.
- Someone with neither the key nor a job stores nothing but their account and sign-ins, on any route.
  A repeat needs the key, and the key is in no reply, log or stored data.
- Nobody outside a crew can tell from a refusal, a count or a list that a project exists, or that one
  of its trips was claimed.
- A `GET` which is added later is refused to outsiders, the vessel and captains.
- Tests also try simultaneous claims, reports and changes of figures, crashes and disk faults, and
  the largest project.

# Pipe Before It's Needed

An HTTP service that gives contracted supply boats loads of pipe in the order that a laying vessel
will use them. A superintendent sets out the line, stocks the port and posts trips. A captain claims
one and gets a load stacked for their boat and arrival time. As the vessel lays or rejects sections
and captains report delays, the unclaimed loads adjust, and a forecast says when and for which type
the work would first stop. NOTES.md has the finer rules.

## Running it
Build it with `stet build`, and run `tmp/main`. It listens on `HOST` and `PORT` (127.0.0.1:8080) and
keeps its data in the folder `DATA` (./data). Set `HOSTS` to the names that it should answer to.

This needs curl, jq and GNU date:

```sh
S=http://127.0.0.1:8080
join() { curl -s $S/join --json '{"name": "'$1'", "password": "a long password"}' | jq -r .token; }
as() { token=$1; shift; curl -s -H "Authorization: Bearer $token" "$@"; }
hours() { date -u -d "+$1 hours" +%FT%TZ; }
sue=$(join sue) val=$(join val) cal=$(join cal)
boat='{"max_weight_kg": 40000, "stacks": 2, "stack_height": 2}'

P=$S/projects/$(as $sue $S/projects --json '{"name": "North", "deck_space": 2,
  "seconds_per_section": 600, "starts": "'$(hours 6)'",
  "types": [{"name": "plain", "weight_kg": 9000}, {"name": "anode", "weight_kg": 11000}],
  "line": [{"type": "plain", "count": 3}, {"type": "anode", "count": 1}, {"type": "plain", "count": 3}]
}' | jq -r .id)
as $sue -X PUT $P/crew/val --json '{"role": "vessel"}'
as $sue -X PUT $P/crew/cal --json '{"role": "captain", "boat": '"$boat"'}'
as $sue $P/sections --json '{"type": "plain", "numbers": [1, 2, 3, 4, 5, 6]}'
as $sue $P/sections --json '{"type": "anode", "numbers": [101]}'
T=$P/trips/$(as $sue $P/trips --json '{"arrives": "'$(hours 4)'", "boat": '"$boat"'}' | jq -r .id)

as $cal $T/claim --json '{"arrives": "'$(hours 5)'"}' | jq -c '[.stacks[] | map(.number)]'  # [[1,3],[2,101]]
as $cal $T/delay --json '{"arrives": "'$(hours 8)'"}'
as $sue $P/forecast | jq .first_stop  # plain, at position 1, for a late boat
as $val -X POST $T/arrive
as $val -X POST $P/sections/1/lift
as $val -X POST $P/sections/1/reject
as $sue $P/replacements | jq .replacements  # one need, for section 1
```

## Routes
`POST /join` and `/login` take a name and a password, and return a token, which `POST /logout` ends.
`POST /projects` makes the caller a new project's superintendent, and `GET /projects` lists theirs.
The rest begin with `/projects/ID`:

| Who | Route | Does |
|-|-|-|
| All crew | `GET` | Shows the types and the line |
| All crew | `GET /trips`, `GET /trips/ID` | Shows the board. Each stack is listed from the top down |
| Superintendent | `GET /crew`, `PUT` or `DELETE /crew/NAME` | Appoints a `superintendent`, `vessel` or `captain` |
| Superintendent | `POST /sections` | Adds numbered sections to the port's stock |
| Superintendent | `POST /trips`, `DELETE /trips/ID` | Posts a trip, or cancels an unclaimed one |
| Captain | `POST /trips/ID/claim` | Claims a trip, and returns its load |
| Its captain, superintendent | `POST /trips/ID/delay` | Gives a new arrival time |
| Its captain, superintendent | `POST /trips/ID/release` | Puts what's on the boat back in port |
| Vessel | `POST /trips/ID/arrive` | Says that the boat is alongside |
| Vessel | `POST /sections/N/lift` | Moves a section from the top of a stack to the deck |
| Vessel | `POST /sections/N/lay`, `/reject`, `/return` | Lays a section from the deck, rejects it or sends it to port |
| Superintendent, vessel | `GET /sections`, `GET /sections/N` | Says where each section is |
| Superintendent, vessel | `GET /replacements` | Lists the needs that rejections left |
| Superintendent, vessel | `GET /forecast` | Gives the first stop, the next lifts, and each type's supply |

The forecast's `first_stop` supposes that every open trip is claimed as it's posted, and
`first_stop_if_nobody_claims` that none is. Each is null if the line would be finished. Its `cause`
is `late_boat`, `buried`, `deck_full`, `no_trip` or `no_stock`.

A refusal is `{"error": CODE, "message": …}`. A write that's repeated with the same
`Idempotency-Key` header takes effect once. Lists of projects, sections and replacements take
`?limit=`, and `?from=` with the `next` of the page before.

## How sure it is
**Proved**
- No load, claimed or not, has more weight, more stacks or a higher stack than the boat it was built
  for can take, going by the weights that it lists.
- No section in a load lies beneath one that's planned for a later position in the line.
- No route can reject a section without creating a replacement need for it, create a need in any
  other way, or remove one. Needs are stored by section number, so there can't be two.
- A project's rows are read only for a member of its crew, or by the checks below. That each route
  names its real caller and asks for the right role is only tested.

**Checked on every change,** which isn't saved if it fails
- Each section has one place, moves only as pipe can, and stays put once laid or rejected. A claimed
  load lists just the sections that are on its boat.
- A claimed load was built from its captain's contracted boat and its sections' real weights, and a
  captain has one load at a time in a project.
- The line is laid in order, and the deck is never over its space.

**Only tested**
- Which sections go on which boat, how unclaimed loads adjust, and the forecast. They're compared
  with a plain count of the pipe, and with a model that acts out the work until it's stuck.
- Simultaneous claims and reports, crashes and disk faults, and the largest project.

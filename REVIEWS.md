# Reviews

## 2027-01-09, of 04788ff
One bug was found. In the cases below, the work starts at 12:00 at 600 seconds a section, and the port has
plain 1 to 8, anode 101 to 108 and valve 201 to 208. `3@2` is section 3 labeled for position 2, and stacks are
listed from the top down. Each case was run on the built server, at 2 seconds a section with its times scaled.

### Bug: lifting as advised stops the work before the forecast said
The line is plain, anode, plain, valve, valve, anode, with a deck of 2 and one plain spare.
1. Post two trips that take one section each, and after them one with two stacks of 3, all before 12:00. Claim the
   third, which gets [2@3, 201@4, 102@6] and [spare 3@3, 202@5]. Cancel the second.
2. The claimed boat makes up time, and is alongside before the first trip is due. The vessel lifts 2, as advised,
   and rejects it.
3. Read the forecast. `first_stop` is at **12:50**, position 6. The open trip has [1@1], and `next.lift` is [3].
4. The vessel lifts 3. The open trip is then claimed as posted, gets [1@1], and arrives on time. The vessel lifts 1,
   as advised, and lays it at 12:00.

**Right:** the work goes on until 12:50, or step 3 gives the earlier stop. That's rule 6 in NOTES.md. After step 3
the boats kept their times, every lift was advised, and the loads and figures stayed as they were shown.

**Seen:** the work stops at **12:10**, at position 2, `buried`. `next.lift` is empty, and lifting 201 and then 102
gets 409 `deck_full`. The forecast shows this only once 3 has been lifted. If the vessel ignores that advice, it lays
position 2 on time.

More often, the advised lift changes an open load too. Rule 6 as it's worded then allows the stop, but the harm is
the same. The line is plain, anode, plain, with a deck of 2. A trip for two sections is open, and a later one for
one section is claimed, gets [2@3] and comes early. Set one anode spare. `first_stop` is **null**, the open trip has
[1@1, 101@2], and `next.lift` is [2]. Once 2 is lifted, that trip has [101@2, spare 102@2], and the work stops at
**12:20**, `no_trip`. No spare was laid. A model found such stops without any spares too.

### For the owner to decide
Each of these was seen, and could hurt a user. The first two haven't been put to you before.
- **A vessel that runs a little late can be advised into a jam.** The line is anode, plain, valve, anode, with a deck
  of 1. A boat claimed for 12:15 gets [101@1, 201@3] and [1@2, 102@4]. One then claimed for before 12:00 gets
  [103@1, 2@2, 202@3], and `first_stop` is null. If 103 is laid at 12:00, there's no stop. If it's laid at 12:06, the
  next advice is to lift 1, and the work stops at 12:26, `buried`. Rule 6 is only for a vessel that keeps its pace.
- **A boat that has arrived can't be released and claimed again.** README.md gave that as the way out of a buried
  load, but the claim gets 404, and a new trip has to be posted. One load that needs it is [1@1, spare 2@1, 101@2,
  3@3], after the count is lowered to 0 and the deck to 1.
- **A mistyped section number can't be taken back.** A plain 0 that doesn't exist heads the next load, and the
  forecast counts on it. To be rid of it, the vessel has to report it lifted and rejected, which leaves a false need.
- **A deck can't shrink below what's on it,** which is the open question in NOTES.md. With 2 on a deck of 3, a change
  to 1 gets 409, a new pace in the same request isn't saved, and a third lift is still accepted.
- These are as you've already decided: laying a spare turned a null `first_stop` into 12:30; `first_stop` is null
  while the only boat is overdue; a captain can hold a full load in each of two projects; and the plan said `no_trip`
  for two sections that the two boats could have carried the other way round.

### What else was tried
- **The plan.** In 1,000 random projects of up to 70 changes each, every load, lift, `first_stop` and
  `first_stop_if_nobody_claims` matched a separate model. That model then acted out 240,000 jobs. With the open
  trips claimed first and the pace kept, none stopped early. Nor did 139,000 in which overdue boats never came.
- **Input.** The edges of each figure, odd JSON, times, names and section numbers, huge counts of spares, and
  `PATCH` from each role and from a stranger. A repeat of a claim with a 390 KB reply got it again after a restart.
- **Races and restarts.** Eight callers made 80,000 requests through ten kills. No acknowledged lay or rejection was
  lost or doubled, and the needs and loads agreed with the sections.
- **Files.** Data behind a link opens, and a second server on the same data doesn't start. A journal that was cut in
  half after a kill opens with its first half, and the log mentions only a torn line. That's the store library's way.
- **The largest project,** in the 192 MB that README.md allows. Forty claims at once and 1,000 changes of pace all
  went through. Of 40 reads at once, up to 5 of the board got 503, and 31 of a project whose type names are 100 bytes.
  The vessel's reports all went through during ten more bursts on the board, which got no 503.
- **The proofs.** In a scratch copy, they all still passed with the board's stacks sent upside down, a claim's reply
  left empty, and a return that skipped positions in the line. The last is what a check on every change is there for.

## 2027-01-09, of 7ef4726
No new bug was found. The code is as it was for the review above, so that one's bug is still open. This one looked
at whole jobs, mistaken reports, accounts, crew who misbehave and older data. The notation is as above.

### For the owner to decide
Each of these was seen, and could hurt a user. None is in the review above.
- **A mistaken report can't be taken back.** The line is 4 plain. A boat claimed for 14:00 has [3@3, 4@4], and
  `first_stop` is at 12:20, `late_boat`. The vessel reports that boat's arrival by mistake. All three stops become
  null, it can't become overdue, and an open trip for 12:00 gets no load. A delay gets 409 `alongside`, even from the
  superintendent. Releasing it ends the trip, and puts pipe that's at sea on that open trip. Likewise, a section that
  was reported laid by mistake, or fails its test afterwards, can't be rejected or returned.
- **A captain can keep from being dismissed.** Their trip has to be released first, and that puts it back on the
  board. A captain whose script kept claiming it, for a date eight years off, had it again before each of 20
  dismissals sent 0.2 seconds after the release. Each got 409 `has_trip`, and `first_stop` said `late_boat`.
- **A captain can stop the reports of another project's vessel.** With `STET_MEMORY=192M`, one claimed and released a
  load of 20 sections 68,000 times in two minutes, each claim with a new `Idempotency-Key`. In another project, a vessel
  that had used 1,000 keys that day then got 507 for a lay and a rejection, and dismissing the captain didn't help.
  A report with no key was saved, as were those of a vessel that had used no keys. That's how the library holds off
  callers, but README.md warns only of sign-ups. With larger loads, the captain's own repeats got 409 `already_done`
  in place of the first reply, once about half of memory was used.
- **A boat that comes early can jam the vessel,** as a late vessel can. In that case above, let 103 be laid at 12:00,
  and the boat for 12:15 come just after. The advice turns from 2 to 1, and a null `first_stop` to 12:20, `buried`.
- **One wrong lift can empty the board.** The line is plain, anode, plain, plain, with a deck of 1. A boat alongside
  has [1@1] and [101@2], and an open trip has [2@3, 3@4]. The vessel lifts 101 first. The forecast rightly says
  `deck_full`, but that trip's load is now empty, and its claim gets 409 `nothing_to_carry`. That's NOTES.md's rule
  that nothing is loaded beyond a position that nothing can supply.
- **A release takes effect on the captain's word alone.** Another captain can claim the same sections at once, wherever
  they really are. If the boat is alongside, the vessel's report of a lift from it gets 409 `not_on_boat`.
- **A password can't be changed or reset,** so a project whose only superintendent loses theirs can't be managed again.
  README.md doesn't say so, nor that a token ends after 30 days even in daily use (seen on a simulated clock), or
  after 20 more logins to that account.

### What else was tried
- **Whole jobs on the built server.** In 8,800 jobs, captains claimed as their trips drew near, while the vessel
  lifted as advised among delays and rejections. Only a delay, a rejection or laying a spare ever moved `first_stop` to
  an earlier position, so the bug above didn't arise. Claiming 2,800 trips in random order changed no offered load or stop.
- **Older builds.** Without spares, 52,000 requests got the same replies as from d5201b1, leaving clock times aside
  (rule 12). Data from that build and from 53a6be4 opened after a kill with the same loads, needs and repeats. One
  `next.lift` differed from 53a6be4's, which chose between boats by an older rule. Both refuse newer data, and leave it whole.
- **The longest line, to its end.** All 100,000 positions were laid and the other 100,000 sections rejected, in about
  52 MB. Each need was met once. The slowest plan that I could build, with 20 full boats of useless pipe, took 0.2 seconds.
- **Accounts and lists.** Odd and look-alike names, logging out across a kill, wrong passwords, reused keys, made-up
  cursors and other projects' cursors, and the limits on trips and crew. Keys on sign-ins let a stranger store no more.
- **The disk.** When it took no more, writes got 507 and nothing was lost. Nor was anything lost in five stops by
  SIGTERM under six writers. The example in README.md runs as it's written.

# Notes

## Rules that must always hold
1. No boat is given more weight, more stacks or a higher stack than it can take.
2. No section lies beneath one that is planned to come off later. A spare is planned to come off after
   its position's own section, and before any for a later position.
3. A section leaves the records only when a superintendent removes it from port. Every other is in
   exactly one place, and a laid or rejected one stays there. The board never offers one twice.
4. Rejecting a section creates exactly one replacement need, for its type, however often it's reported.
   A need is met only once.
5. The line is laid in its fixed order, from a deck that never holds more than it has room for.
6. If the boats keep their times, coming neither early nor late, and the vessel keeps its pace and
   lifts as advised, the work doesn't stop before the superintendent was told it would. The advice is
   `next.lift` and then `next.lift_spares`. This is for the loads that the board showed with that
   forecast, and the pace, start and deck of that time.
7. Only a project's crew can see it, and each of them can do only their own job.
8. While a boat is overdue, the work doesn't stop before `first_stop_without_overdue` says, even if
   that boat never comes, so long as the other claimed boats keep their times and the vessel lifts as
   advised. This ends when the overdue boat arrives, since taking a section from it can leave another
   boat's load buried. Like rule 6, it's for the pace, start and deck that the forecast went by.
9. No project is created without the key, so someone who has neither the key nor a job can store
   nothing but their own account and sign-ins.
10. The key never appears in a reply, the log or the stored data.
11. No claim adds a spare that takes its type past its count, counting those on deck and on claimed
    boats. Nor would all the board's offers together.
12. A project that has never had a count above 0 is planned as if there were no such thing as a spare.
13. The counts of spares total less than the deck's space, so there's room for the section to be laid.
14. Only a superintendent of a project changes its pace, start or deck space. That changes no claimed
    load, and a project's name, line and types never change.
15. Lifting as advised, in the order given, changes no open trip's load and never brings `first_stop`
    forward.
16. Only the vessel says that a boat is alongside, and only a superintendent puts it back at sea.
17. A dismissal with `release=true` both releases the captain's trip and dismisses them, or does
    neither, and no claim of theirs gets in between.

## Other rules
- The superintendent posts each trip, with an arrival time and the size of boat to plan for until a captain claims it.
- A stack limit is how many stacks a boat takes and how many sections high each may be. Any type may lie on any other, and all sections of a type weigh the same.
- A boat lies alongside the vessel until it's empty or sent back, so one that comes early is still given a load.
- The plan needn't be the best possible. It goes a position at a time and never looks back.
- A claim moves the load's sections from port to boat at once, and fixes the load. Only lifting or releasing changes it.
- A claimed load isn't restacked. While its boat is at sea, it can be released and claimed again.
- A claim is refused if there's nothing for that boat to bring at that time, as when earlier trips cover the line.
- Sections in an unclaimed load are still in port. The lowest numbers of a type are shipped first.
- Unclaimed trips are filled in order of arrival, then of posting. Nothing is loaded beyond a position that nothing can supply.
- If a claimed boat will be late, an earlier unclaimed trip carries other sections for its positions. The late boat's sections are used further on, and the vessel may have to return some to reach the rest.
- If several claimed boats could supply a position, the vessel is advised to use the one that's loaded furthest along the line, or on a tie the last claimed.
- The forecast supposes that the vessel makes the lifts it advises, in their order and one position at a time, and returns nothing. The advice names only sections on claimed boats, even if those are still at sea.
- A type's missing spares are its count, less its spares on deck, on claimed boats however late, and offered for earlier positions. One that the plan expects to use isn't missing until it has gone.
- Right after a position's own section goes on an unclaimed trip, its type's missing spares go on that trip too, with the same position. As many go as the port has, the boat can take and the deck would then hold beside that section. The rest wait for the next such position.
- In finding that room on deck, the spares that would be lifted from claimed boats for the same lay come first.
- A spare doesn't give way to a section that the line needs. So once one is laid, even as the plan expected, its replacement can push a later section off an open trip, and bring `first_stop` forward.
- A claim fixes which sections are spares. Each stays one until it's laid, rejected, returned or released, even if the count is lowered or the line takes no more of its type.
- `next.lift_spares` takes, again and again, the lowest-numbered spare that's on top of a stack, is labeled for that position or an earlier one, and is on a claimed boat that's due by then, while the deck has room for it beside the section to be laid. If the vessel has to wait for that section, "then" is the end of the wait. It's empty if the section can't be had, or is in an open trip's load.
- The plan uses a spare only when the work would otherwise stop or wait, so after borrowing a section that was loaded for a later position. It takes one from the deck first, and else digs for one as it would borrow. The forecast supposes that the vessel does the same, though it may lay, reject or return a spare like any section.
- A list of spares with several faults is refused for its first wrong or repeated type, before its total.
- To reach a section, the deck needs room for it and for all that lie on top of it.
- The next section is needed one `seconds_per_section` after the last was laid, or at `starts` for the first, and never before now. Those are the figures as they stand, so a new `starts` has no effect on the plan once a section has been laid.
- A change of figures with several faults is refused for a bad value first, then for what's on deck, and then for the counts of spares. A null is a bad value. A `starts` that's left out isn't checked again, however old it is.
- A deck may shrink to just what's on it, and whatever the claimed boats carry, spares included. If that leaves a section out of reach, the forecast says so.
- An unclaimed trip whose time has passed is `lapsed`. It has no load and isn't counted on, but can still be claimed for a new time.
- A claimed boat whose time has passed is `overdue`. The loads, the advice, `first_stop` and `first_stop_if_nobody_claims` expect it at any moment, so no trip covers for it until it's given a new time or released.
- Until the next section is needed, the advice may name one on an overdue boat. From that moment it names a boat that's due by then, if one can supply it, so the vessel should ask again. It should lift no spares until it has made the lifts in `next.lift`, since they could take the room that it will need to dig.
- `first_stop_without_overdue` is what `first_stop_if_nobody_claims` would be if no overdue boat ever came. Their sections count as neither on a boat nor in port, also in choosing the cause. It's null if no boat is overdue, or if the line would be finished without them.
- A delay may give any future time, even an earlier one.
- A boat that's put back at sea keeps its place in the order that boats are tried, which goes by its claim and the furthest position that it was ever loaded for.
- A trip leaves the board when its last section is lifted, or when it's released while alongside. One released at sea is open again, for its posted time and boat.
- A released or returned section counts as in port at once, so report it when it's back there.
- Only a section on deck can be rejected. Its need is met by the next section of its type to be laid, oldest need first, and stays open if the line takes no more of that type. Of needs from the same millisecond, the lowest section number is met first.
- A new project without the right key gets 403 whatever its body says. HTTP drops the spaces at either end of a header, so a `FOUNDER_KEY` that has any there can't be sent.
- A project from before there was a key carries on like any other.
- A project is never removed. A section can't be renumbered or given another type, except by removing it and entering it again.
- Projects know nothing of each other. The superintendent sees to it that a boat isn't working for two at once.
- A name can't look like an email address, with an @ after its first character. An older account that has such a name can't be added to a crew, but can be demoted or dismissed from one that it founded.
- Any other account can be appointed by its name, and needn't consent. Nobody can change their own place, or that of a captain who has a claimed trip, except to dismiss that captain with `release=true`. Any other value of `release` is ignored, though one whose percent escapes can't be decoded gets 400.
- A repeat under an `Idempotency-Key` gets its first reply, even one that shows a section since removed.

# Notes

## Rules that must always hold
1. No boat is given more weight, more stacks or a higher stack than it can take.
2. No section lies beneath one that is planned to come off later. A spare is planned to come off after
   its position's own section, and before any for a later position.
3. A section leaves the records only when a superintendent removes it from port. Every other is in
   exactly one place, and a laid or rejected one stays there. The board never offers one twice.
4. Rejecting a section creates exactly one replacement need, for its type, however often it's reported.
   A need is met only once.
5. The line is laid in its fixed order, from a deck that never holds more than it has room for.
6. The counts of spares total less than the deck's space, so there's room for the section to be laid.
   No claim adds a spare that takes its type past its count, counting those on deck and on claimed
   boats. Nor would all the board's offers together.
7. If the boats keep their times, coming neither early nor late, and the vessel keeps its pace and
   lifts as advised, the work doesn't stop before the superintendent was told it would. This is for the
   loads that the board showed with that forecast, and the pace, start and deck of that time. It holds
   of `first_stop_without_overdue` even if the overdue boats never come. That ends when one of them
   arrives, since taking a section from it can leave another boat's load buried.
8. Lifting as advised, in the order given, changes no open trip's load and never brings `first_stop`
   forward.
9. Only a project's crew can see it, and each of them can do only their own job. So only the vessel
   says that a boat is alongside, and only a superintendent puts it back at sea, or changes the pace,
   the start or the deck space.
10. A project's name, line and types never change, and new figures change no claimed load.
11. A dismissal with `release=true` both releases the captain's trip and dismisses them, or does
    neither, and no claim of theirs gets in between.
12. No project is created without the key, so someone who has neither the key nor a job can store
    nothing but their own account and sign-ins. The key never appears in a reply, the log or the
    stored data.

## Other rules
These are the ones that neither SPEC.md nor README.md gives.

### Accounts, the key and the crew
- A name can't look like an email address, with an @ after its first character. An older account that has such a name can't be added to a crew, but can be demoted or dismissed from one that it founded.
- A new project without the right key gets 403 whatever its body says. HTTP drops the spaces at either end of a header, so a `FOUNDER_KEY` that has any there can't be sent.
- Nobody can change their own place in the crew, or the role or boat of a captain who has a claimed trip.
- In a dismissal, any value of `release` but `true` is ignored, though one whose percent escapes can't be decoded gets 400.

### Sections and needs
- A section's number has at most 15 digits, and isn't negative. A section can't be renumbered or given another type, except by removing it and entering it again.
- A returned section counts as in port at once, as a released one does, so report it when it's back there.
- Needs are met oldest first, and of those from the same millisecond, the lowest section number first. One stays open if the line takes no more of its type.

### Trips and loads
- Unclaimed trips are filled in order of arrival, then of posting, with the lowest numbers of a type first. A boat that comes early is still given a load, since it can wait. A lapsed trip isn't counted on, and nothing is loaded beyond a position that nothing can supply.
- If a claimed boat will be late, an earlier unclaimed trip carries other sections for its positions. The late boat's sections are used further on, and the vessel may have to return some to reach the rest.
- A delay may give any future time, even an earlier one.

### The forecast and its advice
- The next section is needed one `seconds_per_section` after the last was laid, or at `starts` for the first, and never before now.
- The forecast supposes that the vessel makes the lifts it advises, in their order and one position at a time, and returns nothing. To reach a section, the deck needs room for it and for all that lie on top of it.
- The advice names only sections on claimed boats, even if those are still at sea. If several could supply a position, it names the one that's loaded furthest along the line, or on a tie the last claimed. That goes by the furthest position that a boat was ever loaded for, so one that's put back at sea keeps its place.
- An overdue boat is expected at any moment, so until the next section is needed, the advice may name one on it. From then it names a boat that's due, if one can supply it, so the vessel should ask again. It should lift no spares until it has made the lifts in `next.lift`, since they could take the room that it will need to dig.
- For `first_stop_without_overdue`, an overdue boat's sections count as neither on a boat nor in port, also in choosing the cause.

### Spares
- A list of spares with several faults is refused for its first wrong or repeated type, before its total.
- A type's missing spares are its count, less its spares on deck, on claimed boats however late, and offered for earlier positions. One that the plan expects to use isn't missing until it has gone.
- Right after a position's own section goes on an unclaimed trip, its type's missing spares go on that trip too, with the same position. As many go as the port has, the boat can take and the deck would then hold, beside that section and any spares that would be lifted from claimed boats for the same lay. The rest wait for the next such position.
- A claim fixes which sections are spares. Each stays one until it's laid, rejected, returned or released, even if the count is lowered or the line takes no more of its type.
- `next.lift_spares` takes, again and again, the lowest-numbered spare that's on top of a stack, is labeled for that position or an earlier one, and is on a claimed boat that's due by then, while the deck has room for it beside the section to be laid. If the vessel has to wait for that section, "then" is the end of the wait. It's empty if the section can't be had.
- The plan uses a spare only when the work would otherwise stop or wait, so after borrowing a section that was loaded for a later position. It takes one from the deck first, and else digs for one as it would borrow. The forecast supposes that the vessel does the same, though it may lay, reject or return a spare like any section.

### Changing the figures
- A change with several faults is refused for a bad value first, then for what's on deck, and then for the counts of spares. A null is a bad value. A `starts` that's left out isn't checked again, however old it is.
- A deck may shrink to just what's on it, whatever the claimed boats carry, spares included. If that leaves a section out of reach, the forecast says so.

# Notes

## Open questions about the spec
- **Where do trips come from?** The spec has captains claim them. Here the superintendent posts each
  one, with an arrival time and the size of boat to plan for until a captain claims it.
- **What is a stack limit?** Here it's how many stacks a boat takes and how many sections high each
  may be. Any type may lie on any other, and all sections of a type weigh the same.
- **How long will a boat wait?** Here it lies alongside the vessel until it's empty or sent back, so
  a boat that comes early is still given a load.

## Rules that must always hold
1. No boat is given more weight, more stacks or a higher stack than it can take.
2. No section lies beneath one that is planned to come off later.
3. Each numbered section is in exactly one place, and a laid or rejected one stays there.
4. Rejecting a section creates exactly one replacement need, however often it's reported.
5. The line is laid in its fixed order, from a deck that never holds more than it has room for.
6. If the boats keep their times, the work doesn't stop before the superintendent was told it would.
7. Only a project's crew can see it, and each of them can do only their own job.

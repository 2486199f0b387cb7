# Notes

## Open questions
- **If two different parts are each replaced by the same kit, is one kit enough?** Taken as yes,
  when the kit is the whole replacement or lists the part, and the order says that it's shared. That
  is wrong for, say, left and right hinges that each need a hinge kit, where the clerk has to ask for
  `KIT:2`. A kit that only goes along with a replacement, as in `A -> P, MOUNT-KIT`, isn't shared.
- **If a kit lists an old number, does the box have the new part?** Taken as yes, along notices that
  swap one loose part for one other. But a part that's still sold, and is replaced only on some
  machines, is taken to be in the box as listed. It's then no use on those machines, unless its
  replacement is a kit that lists it too.

## Rules that must always hold
1. A notice is followed only if it fits this machine's model and serial number.
2. All that's on the order can be ordered today, and has no replacement left to follow.
3. A part that comes in an ordered kit is bought separately only for what the kits lack.
4. No kit is ordered that the job could do without.
5. Nothing goes missing: all that the job needs is ordered, comes in a kit, or is shown as a problem.
6. If replacements loop, reach a dead end or conflict, I'm shown the numbers, and nothing is guessed.

## Other rules
- A notice that fits is followed even if the old part is still sold, and even into a dead end.
- A notice that names its own part among the replacements is a loop. A kit may hold what it replaces.
- A notice with no date is neither older nor newer than another. Notices may share a name.
- Quantities add up if a number is typed twice, or if two numbers lead to the same loose part.
- A kit that replaces a part takes care of as many as it lists, or of one if it lists none.
- A kit is ordered only if it's asked for or a notice leads to it, and holds another kit only if it
  lists it. There are no prices, so the order isn't always the cheapest.
- If either of two kits makes the other unnecessary, the one with more of the needed numbers is kept.
- A part that can't be ordered doesn't make the order incomplete if the ordered kits hold enough.
- Numbers and models have ASCII letters, digits and `- . / _`, and match exactly, apart from case.
- Serials have letters, digits and dashes. They compare from the left, digits by value, ignoring
  case and dashes. One whose letters and digits fall in another pattern than a range's is outside it.
- The order warns if the serial's pattern made it miss a notice, or if the job meets notices for
  particular models and no notice names this one. A warning doesn't change the exit code.
- Lines are sorted by number, so the order in which the parts are typed doesn't matter.

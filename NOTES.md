# Notes

## Open questions
There are none.

## Rules that must always hold
Comments in the code cite these by number. README.md's "Limits" qualify rules 4, 5 and 9.

1. A notice is followed only if it fits this machine's model and serial number.
2. All that's on the order can be ordered today. It's sold, isn't on back order, and has no
   replacement left to follow.
3. A part that comes in an ordered kit is bought separately only for what the kits lack.
4. No kit is ordered that the job could do without. Within README.md's limit on split kits, that's
   by the old kit's list.
5. Nothing goes missing. All that the job needs is ordered, is taken from the shelf, comes in a kit,
   or is shown as a problem. So when I open a complete order's boxes, bought or from the shelf, I
   have all that the job needs, however its kits were split, replaced or packed, and no piece counts
   twice. README.md says when an old kit needs its own line.
6. If replacements loop, reach a dead end or conflict, I'm shown the numbers, and nothing is
   guessed.
7. Giving a kit a new number, with the same list, never makes an order short or buys anything twice.
8. I'm never told to take more of a number than the shelf has, or one that isn't usable on this
   machine.
9. Stock never turns a complete order into an incomplete one. README.md says on which shelves more
   stock still can, if the job needs some to be complete.
10. Loose old stock never stands in past the place where its chain meets another loose part's.

## Other rules
These are the ones that neither SPEC.md nor README.md gives.

### What's typed and read
- Numbers and models have ASCII letters, digits and `- . / _`, and match exactly, apart from case.
- Serials have letters, digits and dashes. They compare from the left, digits by value, ignoring
  case, and any dash that doesn't end a number. Neither dash in `2021--7` is between two digits, so
  that's 20217.
- Punctuation around a description's first word is ignored, so `(Discontinued), use B` needs the
  `discontinued` field too. A hyphen and a letter make a longer word, as in
  `Discontinued-model knob`.
- A notice's fields, such as `use up`, are written in small letters. Notices may share a name.

### Notices and chains
- A notice that fits is followed even if the old part is still sold, and even into a dead end.
- A notice with no date is neither older nor newer than another.
- A notice that's dated in the future is followed, so that a catalog gives the same order on any
  day.
- Two notices of equal rank that name one kit under different numbers are a conflict.
- A notice that names its own part among the replacements is a loop. A kit may hold what it
  replaces.
- Quantities add up if a number is typed twice, or if two numbers lead to the same loose part.
- With `A -> B:2` and `B -> K`, the notices' quantity counts, even if K lists A.

### Which kits are ordered
- A kit is ordered only if it's asked for or a notice leads to it, and holds another kit only if it
  lists it. There are no prices, so the order isn't always the cheapest.
- A kit is shared if it's the whole replacement, or lists the part, or takes over an old kit's
  parts. One that only goes along with a replacement, as in `A -> P, MOUNT-KIT`, isn't shared.
- If either of two kits makes the other unnecessary, the one with more of the needed numbers is
  kept.
- A part that can't be ordered, for any reason, doesn't make the order incomplete if the job's kits
  hold enough. A kit that the job's notices lead to may be ordered or taken because it holds such a
  part or makes it unnecessary, even though another kit has taken over that chain.

### How many parts a kit takes care of
- A kit that replaces a part takes care of as many as it lists, or of one if it lists none.
- If that kit is replaced in turn, each later kit takes care of as many as it holds, counting those
  in the older kits inside it. If it holds none, it takes care of as many as the kit before it.
- If a kit is replaced by several things, the same goes for those of them that hold it or something
  that it replaced, and their parts add up. The rest go along, once for each old kit that's needed.
  Each branch is followed to the kits that arrive for it, and branches that meet share the kit.
- When the boxes are checked, a kit that has the part anywhere inside counts for just what it has.
  One that has none, or a loose part that replaces a kit, is taken at the notice's word. But that
  word is for all that the notice names, so a kit counts for nothing if it only goes along with one
  that brings the part.

### Old kits inside other kits
- An old kit inside another kit has its own contents, and not those of the kit that replaces it.
  If it holds all that replaces it, as when it's broken up, it counts only as its contents.
- An old kit that's asked for and comes in another is used whole. If the job only comes to it along
  a chain, that ties up just the things in it that its own notices call for.
- An old kit that stands for a part at a notice's word is used whole, so a later kit inside it can't
  stand for a second one. Inside a kit that it leads to, it counts only as its contents.
- A part that's asked for may be the one in an old kit that's used whole, so `SERVICE OLD GASKET`
  orders SERVICE alone.

### Parts that are replaced only on some machines
- If a part that's still sold is swapped on this machine for one that a kit replaces, and that kit
  lists the first part and not the second, then in that kit the first counts as the second.
- A kit that's still sold, and is replaced only on some machines, still brings its parts inside
  another kit. But one that it replaces counts only if a later kit holds that part too.
- The same replacement means the same numbers and quantities in the notice itself. With `A -> B` for
  this model, and `A -> C` and `C -> B` for all machines, A is replaced only on some.

### A kit's earlier numbers
- In README.md's rule for these, what a kit holds or lists includes what's in the kits inside it.
  Before the chains meet, their notices needn't be one for one.
- A number that the rule gives to several kits has the contents of the first of them on its chain.
- An earlier number that would hold itself, as when its kit lists it, brings no extras in a kit.
- An earlier number isn't one with its kit if a loose part or a kit with another list lies between
  them. With `K-1 -> X` and `X -> K-2`, `K-1 K-2` then shares one kit.
- Two lists are the same if they differ only in which numbers they use for a renumbered kit.

### The shelf
- Of two numbers on the shelf, the older has more notices between it and the end of its longest
  chain. If either of two kits there makes the other unnecessary, the older is taken, unless the job
  would then buy more.
- An old part that stays on the shelf changes which kit the job gets only if fewer pieces are then
  bought, or the order is more complete.
- Old stock makes way for a later kit only if the job then lacks less, and lacks no more of
  anything. The order may still be INCOMPLETE for another reason.

### Back orders
- A listed number counts only once the order would buy it, or where rule 9 needs it to. The job is
  then worked out again. If two rival kits are both on back order, both are shown.
- A kit on back order is never an old kit, and brings its parts if it's on the shelf or inside
  another kit.
- An empty `--back-order` list is one empty entry, and so is refused.

### What's printed
- Lines are sorted by number, so the order in which the parts are typed doesn't matter.
- A loop is shown with all of its notices, and with those of any loop that it leads straight into.
- If one notice names a shared kit under two numbers, the chain shows their total for each, and then
  that they share it.
- If a step needs more of several kits than its notice gives, each has its own "plus" line.
- A part in a kit from the shelf is said to come in the number that's on that box.
- A number isn't listed as not to be used if its stock is zero, or if kits fill the need before the
  chain comes to it.
- A serial in another pattern than a range's is outside it. The order warns if it missed a notice
  none of whose ranges has the serial's pattern. It also warns if the job meets notices for
  particular models, and no notice names this one. A warning doesn't change the exit code.
- Both warnings cover the notices for stock that's taken and for the parts inside kits, so they show
  on some right orders.

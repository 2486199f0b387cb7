# Reviews

## 2027-01-07, after back orders

**Tried,** on the built program: odd `--back-order` lists, odd stock files (CRLF, a pipe, the catalog
given as stock, the largest counts), a catalog cut short, and the gaps that README.md and NOTES.md
name. About 280,000 generated jobs with stock and back orders were run, and then again with stock or
an entry removed, or with the order put on the shelf. For some, the boxes were counted independently.
None crashed, and none ordered a listed number.

With 60,000 parts, 6,000 kits, 26,000 numbers on the shelf and 4,500 back orders, a job of 20 parts
took 1.5 s, and one of 1,000 took 10 s. Only unlikely catalogs were slow: 34 s for 300 kits that are
nested in each other, all asked for and all on back order, and 17 s for 200 such kits that are rivals.

### Bug: one more usable piece on the shelf turns a complete order into an INCOMPLETE one

    part GASKET
    kit K-1 | holds PUMP | discontinued
    kit K-2 | holds PUMP, GASKET | discontinued
    kit K-3 | holds PUMP, CLAMP
    notice N1 | K-1 -> K-2 | use up
    notice N2 | K-2 -> K-3 | use up

    tmp/main -c catalog -m M -s 1 --stock shelf --back-order GASKET K-1 GASKET

The shelf has `K-1` and `K-2`.

- **Right:** take 1 x K-2, which has the gasket, and exit 0. That's what's printed if the shelf has
  only K-2. By rule 11 in NOTES.md, stock never turns a complete order into an incomplete one.
  NOTES.md also lets a kit come from the shelf for a part that can't be ordered, if the job's notices
  lead to it, "even though another kit has taken over that chain".
- **Seen:** it takes 1 x K-1, puts `1 x GASKET` under "Cannot be ordered" as on back order, and exits
  1. K-2 isn't mentioned, so the customer waits for a job that the shelf could finish today.

It also happens with a loose part on the shelf and a kit to order:

    part GASKET
    kit K-1 | holds PUMP | discontinued
    kit K-2 | holds PUMP, GASKET | discontinued
    kit K-3 | holds PUMP:2, GASKET
    notice N0 | PUMP -> K-1 | use up
    notice N1 | K-1 -> K-2 | use up
    notice N2 | K-2 -> K-3 | use up

    tmp/main -c catalog -m M -s 1 --stock shelf --back-order GASKET PUMP:2 GASKET:2

- **Right:** take K-2, order 1 x K-3 and exit 0, as it does if the shelf has only `K-2`.
- **Seen,** with `K-2` and `PUMP` on the shelf: it takes both, orders nothing, is one GASKET short and
  exits 1.

Generated jobs showed the same with a dead end in place of the back order. In both examples the order
is incomplete with an empty shelf, so the proof of rule 11 doesn't cover them.

### For the owner to decide

Each of these was seen, follows from README.md or NOTES.md as they stand, and could hurt a user.
Those that can give a wrong order with exit 0 come first.

1. **A kit from the shelf can bring a part that mustn't be used.** K-1 holds SEAL-1, `SEAL-1 -> SEAL-2`
   has no `use up`, and `K-1 -> K-2` has. With K-1 and SEAL-1 on the shelf, the job `K-1 SEAL-1` says
   that SEAL-2 "comes in K-1", and that the loose SEAL-1 is not to be used. That box may well hold
   SEAL-1.
2. **A number with no line can be misread, with no warning.** If K holds A, B and CLIP, `A -> C`,
   `B -> C` and `C -> K`, then C is read as a kit. If C is really a loose part, and S holds it,
   `S CLIP` buys no CLIP. The other way round, with `PUMP -> K-1`, `SEAL -> K-1` and `K-1 -> K-2`,
   where K-2 lists neither part, `PUMP SEAL` buys two kits.
3. **Needs share a kit.** If the lists of K-1 and K-2 differ, `K-1:2 K-2:2` orders 2 kits and not 4.
   LEFT and RIGHT share a kit that holds one HINGE. The chain does say that they share.
4. **A catalog that's cut short can still be read.** In sample.catalog, if SN-151 is the last line and
   ends at `H-7`, it fits every machine. A DR200 gets V-32 and H-7, with exit 0.
5. **A mistyped year wins.** A notice issued `2207-01-01` overrules one from 2020, with no warning.
6. **A serial in another pattern misses its notices.** There's a warning, but the exit code is 0.
7. **`part A | Valve (discontinued)` is ordered,** since only a description's first word is checked.
8. **A back order can buy many kits.** K holds PUMP and GASKET, `PUMP -> K | use up`, and the shelf has
   5 x PUMP. `--back-order GASKET PUMP:5 GASKET:5` orders 5 x K. Neither the back order nor the pumps
   on the shelf are mentioned, so the clerk can't choose to wait for the gaskets.
9. **A kit on back order gets its parts bought twice,** if it's ordered later. With sample.catalog,
   `--back-order K-900 P-100 G-10:3` orders 3 x G-20 and not 1. This is NOTES.md's open question. A
   part that only comes in that kit is called a dead end, as R-50 is in
   `--back-order K-920 K-920 R-50:2` on a WT500. Two rival kits on back order are both shown, though
   one would do.
10. **More stock can buy more.** With the catalog of 8, `PUMP GASKET` buys nothing if the shelf has K,
    but buys a GASKET if it has K and PUMP. And `--back-order GASKET GASKET` is INCOMPLETE with three
    of K on the shelf, which aren't mentioned.
11. **The limit on split kits applies even if the kit that causes it is on back order.** OLD holds P:4,
    NEW holds P:2, LAST holds P, SERVICE holds NEW, and `P -> OLD`, `OLD -> NEW:2`, `NEW -> LAST`. `P:8`
    orders 8 x LAST. `--back-order SERVICE P:8 SERVICE` orders 4, and reports P as short. The advice
    to "ask for more of LAST" is also given when LAST is on back order, and when the shelf has 20.

## 2027-01-07, second review: kits with and without stock, notices and warnings

**Tried,** on the built program: serial ranges of several patterns, repeated and overlapping notices,
odd dates and text, the warnings, and a full disk. About 1,200,000 small generated jobs were run. For
most, the boxes were opened independently, and the rest were run again with the lists shuffled or a
part added. None crashed. Large inputs of other shapes each took under a second: 500,000 lines, a
loop of 20,000 notices, 5,000 notices in conflict, a kit of 2,000 parts, and 200 generations of a kit.

The commands below follow `tmp/main -c catalog -m M -s 1`, unless they say otherwise.

### Bug 1: a complete order has half the pumps, with no stock

    kit PUMP-KIT | holds PUMP
    kit CLIPS | holds CLIP | discontinued
    kit TWIN | holds PUMP:2 | discontinued
    kit SERVICE | holds PUMP-KIT, CLIPS
    notice N1 | PUMP -> TWIN, CLIPS
    notice N2 | TWIN -> SERVICE
    notice N3 | CLIPS -> PUMP-KIT

The job is `PUMP:2`.

- **Right:** boxes with two pumps, such as 2 x SERVICE, or else INCOMPLETE, by rule 7 in NOTES.md.
  Every kit has its line. If N1 is just `PUMP -> TWIN`, it does order 2 x SERVICE.
- **Seen:** 1 x SERVICE, which has one pump, and exit 0 with no warning. `PUMP:10` gets 5.

It also happens where no kit on the way has two pumps. Keep PUMP-KIT, CLIPS and SERVICE, and put
these in place of TWIN and the notices:

    kit OLD | holds PUMP | discontinued
    notice N1 | PUMP -> OLD
    notice N2 | OLD -> SERVICE, CLIPS
    notice N3 | CLIPS -> PUMP-KIT, SERVICE

`PUMP:2` prints `2 x PUMP -> 1 x OLD`, orders 1 x SERVICE, and exits 0.

### Bug 2: one pump on the shelf fills a job for two

    kit NEW | holds PUMP, CLIP
    kit OLD | holds NEW, HOSE | discontinued
    kit CLIPS | holds CLIP | discontinued
    notice N1 | PUMP -> OLD, CLIPS
    notice N2 | OLD -> NEW | use up
    notice N3 | CLIPS -> NEW | use up

The job is `--stock shelf PUMP:2`, and the shelf has `OLD` and `CLIPS`.

- **Right:** order 1 x NEW as well, as it does if the shelf has only OLD. By rule 10, the boxes cover
  the job, and no piece counts twice. NOTES.md takes a kit with no pump "at the notice's word", but
  N1's word is that each pump takes both kits.
- **Seen:** it takes OLD and CLIPS, which have one pump between them, orders nothing, and exits 0.
  With five of each on the shelf, `PUMP:10` orders nothing too.

Bugs 1 and 2 need unusual catalogs: 22 of about 1,150,000 generated jobs were short like this. In
those that were looked at, a kit without the part goes along with another, and is replaced by one
that has it.

### Bug 3: a serial that has lost its letter gets the old part, with no warning

    part A
    part B
    notice N1 | A -> B | serials ..99, 500..599, C40000..

Those ranges are README.md's own example. The job `A` with `-s C41200` orders B. Now give `-s 41200`.

- **Right:** "Check the serial". README.md says "If leaving the letter off a serial changes the
  order, there's a warning", and NOTES.md that it warns if the serial's pattern made it miss a notice.
- **Seen:** it orders A, with no warning, and exits 0.

### Bug 4: asking for one more than the shelf has leaves all of it there

    kit NEW | holds PUMP
    kit OLD | holds NEW, HOSE | discontinued
    notice N1 | PUMP -> OLD
    notice N2 | OLD -> NEW | use up

The job is `--stock shelf PUMP:6`, and the shelf has `OLD:5`.

- **Right:** take 5 x OLD and order 1 x NEW, since "nothing is bought that usable stock could
  supply". `PUMP:5` does take all five. Neither of README.md's limits applies: no kit is split, and
  that order would be complete, with six pumps.
- **Seen:** it orders 6 x NEW, doesn't mention the shelf, and exits 0.

### Bug 5: repeating a notice for one model buys a part that's in the kit

    part A
    part B
    kit K | holds PUMP, A
    notice N1 | A -> B
    notice N2 | A -> B | models M

The job is `K B`.

- **Right:** 1 x K alone, as without N2, or on any other model. A kit that lists an old number holds
  the new part. README.md's exception is for a part that's "replaced only on some machines", and A is
  replaced by B on all of them.
- **Seen:** 1 x K and 1 x B, and exit 0. It's the same if the two notices are for `serials ..99` and
  `serials 100..`.

### Bug 6, small: the chain says that an undated notice overrules another

With `N1 | A -> C`, `N2 | A -> B | issued 2010-01-01` and `N3 | A -> C | issued 2020-01-01`, in that
order, the job `A` rightly orders C, but cites "notice N1, which overrules N2". It's N3 that does, and
it isn't named. By NOTES.md a notice with no date is neither older nor newer than another.

### For the owner to decide

Each of these was seen, with exit 0, and follows from the rules as they stand. They're in addition to
the list above.

1. **A left-hand part is taken for a right-hand one.** With `LEFT -> UNIVERSAL` and
   `RIGHT -> UNIVERSAL`, both `use up`, and LEFT on the shelf, the job `RIGHT` takes LEFT, "used up in
   place of UNIVERSAL". No notice says that LEFT fits where RIGHT did.
2. **One box is taken to hold different parts on different machines.** K lists A, which isn't sold.
   `A -> B` is for all machines, and `A -> C` for model M. `K A` says that C "comes in K" on M, and
   that B does on other models. If the box has B, then M goes without its part.
3. **Dashes in a serial join its numbers.** `2021-7` is read as 20217, so it's inside
   `serials 2019-1..2019-500`, and outside `serials 2020-100..`. There's no warning.
4. **A range of models is read as one model.** `models WT500..WT600` and `models WT500/WT600` are
   accepted, and don't fit a WT500. If another notice names WT500, the old part is ordered with no
   warning.
5. **A kit's part isn't counted, though it may be used up.** K holds A, which is still sold, and
   `A -> B | models M | use up`. `K A` buys a B too, though a loose A on the shelf would be fitted.
6. **Some slips in the files pass silently.** `holds SCREW:1,000` is one screw and a part `000`.
   `part A | Valve # discontinued` is ordered. A stock file that begins with a comment, and whose
   lines end in CR alone, is an empty shelf.

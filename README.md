# supersede

This command is for a clerk at an appliance parts counter. You give it old part numbers, with a
machine's model and serial number, and it tells you what to order today. It follows the maker's
notices that one part replaces another, and it doesn't buy what already comes in an ordered kit or
is on your shelf.

The first two sections cover everyday use. Read [Limits](#limits) if an order surprises you.

## Making an order

Build the program once with `stet build`, which writes tmp/main. Then name the catalog, the machine
and the parts for the job. Write each part as `NUMBER`, or as `NUMBER:QUANTITY` for more than one.

    $ tmp/main --catalog sample.catalog --model WT500 --serial C41200 P-100 G-10:3
    Order for model WT500, serial C41200

    To order:
      1 x G-20  Pump gasket
          asked for 3 x G-10
          3 x G-10 -> 3 x G-20 (notice SN-112)
          less 2 x G-20 in K-900
      1 x K-900  Drain pump kit
          asked for 1 x P-100
          1 x P-100 -> 1 x P-110 (notice SN-101)
          1 x P-110 -> 1 x K-900 (notice SN-140)

    Included in those kits:
      2 x G-20  Pump gasket
          asked for 3 x G-10
          3 x G-10 -> 3 x G-20 (notice SN-112)
          comes in K-900

Order what's under "To order". Below each line is its *chain*, which is the notices that lead from
what you asked for to what you get. Here P-100 now comes as a *kit*, a package of parts sold under
one number. The kit has two of the three gaskets, so only one is ordered *loose*, outside a kit.

If the job can't be filled, the order is headed INCOMPLETE, and the rest of it is still printed. Add
`T-60 L-70` to the command to see that. Each problem is listed under "Cannot be ordered", with the
numbers involved:

- A **dead end** is a number that isn't sold, and that no notice replaces on this machine.
- A **loop** is a chain that goes round in a circle.
- A **conflict** means that several notices fit equally well, and disagree.
- A number is **on back order** if you said that the supplier is out of it.
- A part is **short** if the kits that replace an old kit hold too few of it. The order names the
  kits to ask for more of.

If the order says "Check the model" or "Check the serial", look for a typing mistake, since a notice
may have been missed.

The exit code is 0 for a complete order, 1 for an incomplete one, 2 for a mistake in the arguments,
the catalog or the stock, and 3 if the output couldn't be written.

## Using the shelf and back orders

With `--stock`, the job takes what it can from your shelf and orders only the rest. The file has a
`NUMBER` or `NUMBER:QUANTITY` on each line, and is never changed. With `--back-order`, you list what
the supplier is out of today, and none of that is ordered. In this example, sample.stock has two
G-10, one P-110 and six C-5.

    $ tmp/main --catalog sample.catalog --model WT600 --serial 7 \
        --stock sample.stock --back-order G-20,B-40 P-110 G-10:3
    INCOMPLETE order for model WT600, serial 7

    To order:
      1 x P-120  Drain pump
          asked for 1 x P-110
          1 x P-110 -> 1 x P-120 (notice SN-141)

    From the shelf:
      2 x G-10
          asked for 3 x G-10
          3 x G-10 -> 3 x G-20 (notice SN-112)
          used up in place of G-20

    Cannot be ordered:
      1 x G-20  Pump gasket
          asked for 3 x G-10
          3 x G-10 -> 3 x G-20 (notice SN-112)
          less 2 x G-10 from the shelf
          on back order: the supplier has no G-20 today

    On the shelf, but not to be used:
      1 x P-110

Take what's under "From the shelf". The two old gaskets may be fitted, because their notice says
`use up`, but the third has to wait for the supplier. The old pump's notice doesn't say that, so
it's listed last, as stock that the job comes to and mustn't use.

In the stock file, zero is allowed and repeats add up. Case, blank lines, comments and mistakes are
treated as in the catalog. Give `--back-order` only once. Case, repeats and spaces around a number
don't matter in it. An entry that's empty, or isn't just a number, is refused.

## Writing the catalog

The catalog is a UTF-8 file with one record on each line, in any order, and `|` between the fields.
Blank lines, and lines that begin with `#`, are skipped. A mistake is refused with its line number,
and so is the first line that isn't UTF-8.

    part G-20 | Pump gasket
    part T-61 | Timer | discontinued
    kit K-900 | Drain pump kit | holds P-120, G-20:2, C-5:2
    notice SN-112 | G-10 -> G-20 | use up
    notice SN-151 | V-30 -> V-32, C-5:2 | models WT500, WT600 | serials C40000.. | issued 2021-05-01

- A `part` or a `kit` can be ordered unless it's `discontinued`. A number with no such line can't be
  ordered, so obsolete parts needn't be listed. Do list old kits, as "Limits" explains. Kits may
  hold kits.
- Descriptions are optional. One whose first word is `discontinued`, in any case, is refused unless
  its line has a `discontinued` field too.
- A `notice` replaces one of the old part with everything after the arrow. `models`, `serials` and
  `issued` are optional, and the machine has to match both `models` and `serials` if they're given.
- `use up` is optional too, and lets old stock be fitted. It plays no part in choosing a notice.
- `serials` lists ranges that include their ends, such as `..99, 500..599, C40000..`. If a
  range has a dash between two digits, such dashes end a number, in the range and in the serial.
  They're part of the pattern, which both ends must share. So `2021-7` is inside `2020-500..2022-1`,
  and `20217` is outside it, with a warning. A range with no such dash ignores the serial's dashes.
- If several notices for a part fit, the most specific wins: one limited by both model and serial,
  then by either, then by neither. Among equals, the latest `issued` wins. If that leaves notices
  that disagree, none is followed, and they're shown as a conflict.

## How an order is worked out

An *old kit* is one that a notice replaces. It's *split* if it's replaced by more than one thing, as
in `OLD -> NEW:2` or `OLD -> NEW, GASKET`. A kit's *list* is what the catalog says that it holds.
NOTES.md has the finer rules.

### Kits

- Different parts that one kit replaces share it, and the order says so.
- If a kit is split, the lists of the kits that arrive count, however often those are replaced in
  turn. When the boxes are counted, a kit without the part is worth nothing if it only goes along
  with one that has it.
- A step in a chain never shows more of a kit than its notice gives, under all of that kit's
  numbers. If it takes more, the next line has the rest, as in `plus 1 x KA to make up the parts`.
- An old kit that comes inside another, or from the shelf, may be *used whole*, as the kit that the
  job needs. What's in it is then *tied up*, which means that it can't also help to replace another
  old kit. If SERVICE holds OLD, OLD holds a GASKET, and `OLD -> NEW, GASKET`, then `SERVICE OLD:2`
  buys a GASKET.
- A kit that lists an old number holds the new part, along notices that swap one loose part for one
  other. But a part that's still sold, and is replaced only on some machines, is in the box as
  listed. It's then no use on those machines, unless its replacement is a kit that holds it too, or
  is replaced in turn by one that does. There it may be in a kit inside the kit.
- A part is "replaced only on some machines" unless its notices with no limits would, by themselves,
  give it the same replacement as on this machine.

### A kit with several numbers

If a kit's whole replacement is one kit with the same list, in any order, they're one kit under two
numbers. Quantities are as if the newest number had been written throughout, so `K-1:2 K-2:2` orders
4 x K-2, and a kit that lists K-1 holds K-2. Parts that lead to the kit still share it.

A number with no `part` or `kit` line may be an old kit or an old loose part, and one rule decides.
Suppose that a kit holds two or more different parts whose chains, on this machine, first meet at
such a number. If the kit doesn't list that number, and the chain goes on from it one for one to the
kit, then it's an *earlier number* of the kit. So is each later number without a line on that chain.
Everything is ordered and printed as if these were listed as discontinued kits with the same
contents. Here K-1 is an earlier number of K-2, so `PUMP:2` and `K-1:2` each order 2 x K-2.

    kit K-2 | Pump kit | holds PUMP, SEAL:4
    notice N1 | PUMP -> K-1
    notice N2 | SEAL -> K-1
    notice N3 | K-1 -> K-2

### The shelf

- A number is *usable* if no notice for it fits this machine, even if it isn't sold. A replaced one
  is usable only if all its winning notices say `use up`, and all its replacements are usable too.
  One in a loop or a conflict never is.
- Usable stock stands in for later numbers, along notices that swap one loose part for one other or
  renumber a kit, and is counted at the last of them. The stock that's most notices back is taken
  first, with ties in order of number.
- Two chains *meet* if two loose parts are each swapped one for one for the same part on this
  machine, with or without `use up`. Stock stands in only as far as the number before they meet, and
  is counted there. With `LEFT -> UNIVERSAL` and `RIGHT -> UNIVERSAL`, LEFT fills a need for LEFT or
  its older numbers, but not one for RIGHT or UNIVERSAL.
- Within the limits below, nothing is bought that usable stock could supply, and then nothing is
  taken that the job could do without. So a part stays on the shelf if a kit that the job gets
  anyway brings it or replaces it.
- A kit is taken whole, only as far as it's asked for or notices lead to it, and counts by its own
  list. If either of two kits makes the other unnecessary, the one on the shelf is kept.
- Old stock *makes way* for a later kit, by staying on the shelf, if that kit has a part that the
  job can't otherwise get. So with K-1 and K-2 on the shelf, the job `K-1 GASKET` takes K-2 if only
  that has a gasket, and gaskets are on back order or a dead end.

### Back orders

- A back order doesn't change which notices are followed, or which stock is usable. If the shelf and
  the job's kits have enough, the order is complete, and doesn't mention the back order.
- A kit on back order brings no parts. So if the job needs a part that would have come in it, and
  that's sold loose, it's ordered loose. A part that the kit replaces waits for the kit.
- A kit that the job's notices lead to may be kept because it holds something that's on back order.
- An entry changes nothing if the job doesn't need it, or it's replaced on this machine, isn't sold
  or isn't in the catalog.

## Limits

### A complete order may not be what you need

- **Parts that share a kit get one between them.** If each needs its own, as left and right hinges
  may, ask for `KIT:2`.
- **An old kit and its replacement are shared too, if their lists differ at all,** even by a loose
  part's old number. The old kit is then one more thing that the new one replaces, so `K-1:2 K-2:2`
  orders 2 and not 4.
- **A kit is taken to hold today's parts, even if it's from the shelf.** So a kit that lists LEFT
  holds UNIVERSAL, and fills a need for RIGHT. The rule about chains that meet is only for loose
  stock. An old box may really have a LEFT in it, or another old part that mustn't be fitted.
- **Other kinds of notice don't make chains meet.** Those are `RIGHT -> UNIVERSAL:2`,
  `RIGHT -> UNIVERSAL, CLIP`, one from or to a kit, and one that isn't followed on this machine.
  With those, LEFT still stands in for UNIVERSAL.
- **An old kit needs its own line to be counted as a kit,** unless the rule for earlier numbers
  finds it. Write `kit K-1 | holds PUMP, SEAL:4 | discontinued`. Without that it's read as a loose
  part, and the order may have too few kits or too many. If the chain passed an old kit that has a
  line, too few make the order INCOMPLETE, unless a kit lists the number. Where the rule would take
  a loose part for a kit, write `part NUMBER | discontinued`.
- **Limited notices don't add up to all machines,** even if one is for `serials ..99` and another
  for `serials 100..`. A part may then be bought though a kit lists its old number.

### Some mistakes aren't noticed

- A slip in a file isn't noticed if it can still be read. Examples are a file that's cut short,
  `SCREW:1,000`, `models WT500..WT600`, a wrong year after `issued`, and a `#` or `(discontinued)`
  later in a description. A carriage return alone doesn't end a line.
- A serial that has lost its letter gets no warning if another of the notice's ranges has no letter,
  as in `..99, C40000..`.
- The warnings don't cover stock that stays on the shelf, or a missed notice by which another part's
  chain would have met the stock's.

### Some orders go by an old kit's list

These orders are INCOMPLETE if their boxes are short. They then name the part, the old kit, and the
kit to ask for more of.

- **The limit on split kits.** Suppose that OLD is split, as in `OLD -> NEW:2`, and that NEW is
  replaced again. If a sold kit that the job asks for or leads to also holds NEW (or a later kit
  that's replaced too), then OLD's list counts, and not the lists of the kits that arrive. That's so
  even if the sold kit is on back order. Such an order may also have kits to spare.
- With `PUMP -> TWIN, CLIPS`, if both lead to kits with pumps and one of those holds the other, the
  order may go by TWIN's list.
- If a gasket is tied up in an old kit inside SERVICE, the order may be short instead of buying
  another. That happens if the gasket is replaced by SERVICE itself, or by an old bag that a
  different one has replaced.

### Some usable stock stays on the shelf

It isn't listed on the order, in these cases:

- An old part on the shelf fills the need that would have led to a kit there. The kit isn't taken to
  save buying its other parts, so a fuller shelf may buy more.
- OLD is split, as in `OLD -> NEW:2`, and the job needs OLD in place of something that it replaced.
  If NEW is replaced by another kit in turn, then NEW can't be counted exactly and isn't taken. Nor
  is a later kit that's replaced likewise, or an old kit that holds one of those without replacing
  it. Otherwise OLD itself and the last kits are taken.
- Taking it, along with the other stock, would leave the order less complete. That can happen where
  it makes way, or where the order goes by an old kit's list, or past an old kit with no line. It
  also happens if an old kit has the part only in the kit that replaces it, and the shelf has too
  few to fill the job. All of that old kit then stays.

### A fuller shelf can leave a job INCOMPLETE

A job that's complete with an empty shelf is complete with any stock. But one that needs some stock
may be complete with less and INCOMPLETE with more, since not every choice is tried. It can happen
in these cases:

- The job needs two kits for one need: an old one from the shelf, and a later one that's kept just
  "for the parts inside". Even older stock may then be taken in place of the first.
- Kits on one chain hold different numbers of the part that they replace, or a kit is split, and
  giving up only some of the old stock helps.
- Several parts can't be ordered, and giving up stock for one loses another on the way.
- The boxes are short by an old kit's list, and only some of the stock would make up for that.

### Other limits

- A back order can make you buy more. Several kits may be ordered just for a part that's on back
  order, and the order doesn't say so. A part that's ordered loose because its kit is on back order
  comes again if you order the kit later.
- If the winning notices agree, the chain names the first of them, even where it's another that
  overrules the rest.
- Making way is slow if one kit has very many generations on the shelf. Sixty take seconds, and 200
  take minutes.

## What's proved, and what's only tested

A proof is checked by the compiler, and covers every catalog and job. A test covers only the cases
that were tried.

### Proved

These hold for the order that's worked out. They all rely on four steps that are only tested:

- reading the catalog, the stock and the arguments, which includes splitting a serial into the
  letters and numbers that are compared, with or without its dashes
- working out what each kit brings, how many of a part it takes care of, and which needs share it
- finding which numbers are one kit, and which numbers with no line are kits
- printing the order

These are proved about notices:

- A notice that's followed is for that part, and fits the machine. No notice that fits beats it, and
  all the winning notices agree with it.
- Winning notices that disagree are always a conflict. A conflict has just the winning notices, and
  two of them disagree.
- A number that's said to be in a loop does lead back to itself on this machine. Which notices are
  shown for the loop is only tested.
- A dead end isn't sold, and has no notice that fits.

These are proved about what's ordered:

- Everything on the order is sold, has no notice that fits the machine, and isn't on back order.
- A number that's said to be on back order is on your list, is sold, and has no notice that fits.
- Nothing goes missing. Each number that's asked for is needed in full. Whatever the kits and the
  shelf lack of a needed number is ordered, or is listed under "Cannot be ordered", or is passed on
  to each of its replacements.
- What's lacking of an old part is passed on to a loose part times the notice's quantity. Nothing is
  needed unless it's asked for or passed on. That nothing is passed on twice is only tested.
- Giving a kit a new number doesn't change which needs for it add up, and which share it.
- A number with a `part` or `kit` line is never taken for another kit's earlier number.
- A loose part that can be ordered is bought for exactly what the job needs, less what its kits
  bring and what's taken from the shelf. If the job replaces an old kit, more may be bought, up to
  as many as go to replace old kits. How many those are, and which pieces are tied up, is only
  tested.
- No ordered kit is spare: with one fewer, the job would be short of a kit, or shorter of a part
  that can't be ordered. The proof assumes that having more kits or taking more stock never leaves a
  job shorter, which is only tested. Within the limit on split kits, it goes by the old kit's list.
- The order is complete just when nothing is lacking at the end of a chain, and no shortage was
  found in the boxes. Finding those shortages is only tested.

Of the shelf, it's proved that no more of a number is taken than it has, and that each number taken
is usable. For a kit that's the number on its box, and not those of the parts inside. It's only
tested that stock is taken when it could be, which later number it stands in for, that it stops
where chains meet, and that the pieces taken add up to what the order counts on.

### Checked on every run

- Quantities don't overflow, and no loop was missed. The proofs rely on both, and if either check
  fails, no order is printed. It's only tested that a job is refused just when a quantity really is
  too large.
- An order with stock is compared with the one for an empty shelf, and stock that makes it less
  complete is left out. Given that check, it's proved that a job that's complete with an empty shelf
  is complete with any stock. Between one shelf and a fuller one, see "Limits".
- For each part that leads to a replaced kit, the boxes are counted, and the order is INCOMPLETE if
  they're short.

### Only tested

These are tried on catalogs that are drawn at random, mostly against slow and simple models:

- When the boxes are opened, the job has its parts and no kit to spare. Those catalogs have kits
  that are asked for, packed in others, broken up, or replaced by one with other contents, with or
  without a loose part beside it. For the few jobs that may use one old kit whole and replace
  another, it's only checked there that the boxes are no shorter than if nothing were tied up.
- If some old kits are used whole and others replaced, just the right parts are bought. Old kits
  inside old kits have only a few examples.
- If a kit is split into several that are replaced in turn, the boxes have enough of its part. If
  those kits are packed in others too, or some have no lines, the order is complete just when they
  do.
- If a kit without the part goes along with the others, or no kit has the part, a complete order
  still has enough, with or without stock.
- Repeating a notice for some machines changes nothing that's printed.
- Giving kits new numbers, with the same lists, leaves the boxes neither short nor spare.
- With stock, what's taken and what's bought cover the job, and no piece counts twice. Nothing is
  spare, and nothing is bought that the loose parts left on the shelf, or the same kit, could save.
  For jobs with no kits, exactly the right stock is taken or refused. Which of two kits is taken has
  only examples.
- On one chain of kits, each with one of the part that they replace, a job that needs one part that
  can't be ordered is complete if any choice from the shelf would make it so.
- No step shows more than its notice gives, in jobs with split kits and no stock.
- The printed quantities, chains and problems agree with the catalog and the order, and so do the
  INCOMPLETE heading and the exit code. For a piece that may be tied up, the model gives only
  bounds, and the printout has to match the order. Chains with stock have only examples.
- With back orders, what the boxes lack is reported, and nothing spare is bought. An entry that the
  job doesn't need changes nothing that's printed.
- The earlier numbers of kits are found as the rule above says.
- If leaving the letter off a serial changes the order, there's a warning, within the limits above.
  There's one too if a model that no notice names changes it.

It's also only tested that the program finishes without a crash. The largest tests run a chain of
100,000 notices, a job of 1,000 parts and a kit that's split 1,000 times, a shelf of 100,000
numbers, 300 old kits that make way, and a list of 15,000 back orders.

## For programmers

Start at `Order.plan_today` in src/planning.stet. The examples that were worked out by hand are in
src/cases/, with a file for each subject. The tests on random catalogs are in src/drawn/, a module's
own tests are beside it, and the scripts in test/ run the built program. Before a change lands,
`stet prove --thorough` and `stet test --thorough --scripts` have to pass.

# Reviews

## 2027-01-07, after back orders

**Tried,** on the built program: odd `--back-order` lists, odd stock files (CRLF, a pipe, the catalog
given as stock, the largest counts), a catalog cut short, and the gaps that README.md and NOTES.md
name. About 280,000 generated jobs with stock and back orders were run, and then again with stock or
an entry removed, or with the order put on the shelf. For some, the boxes were counted independently.
None crashed, and none ordered a listed number.

With 60,000 parts, 6,000 kits, 26,000 numbers on the shelf and 4,500 back orders, a job of 20 parts
took 1.5 s, and one of 1,000 took 10 s. Only unlikely catalogs were slow: 34 s for 300 kits that are
nested in each other, all asked for and all on back order, and 17 s for 200 such kits that are rivals.

### Bug: one more usable piece on the shelf turns a complete order into an INCOMPLETE one

    part GASKET
    kit K-1 | holds PUMP | discontinued
    kit K-2 | holds PUMP, GASKET | discontinued
    kit K-3 | holds PUMP, CLAMP
    notice N1 | K-1 -> K-2 | use up
    notice N2 | K-2 -> K-3 | use up

    tmp/main -c catalog -m M -s 1 --stock shelf --back-order GASKET K-1 GASKET

The shelf has `K-1` and `K-2`.

- **Right:** take 1 x K-2, which has the gasket, and exit 0. That's what's printed if the shelf has
  only K-2. By rule 11 in NOTES.md, stock never turns a complete order into an incomplete one.
  NOTES.md also lets a kit come from the shelf for a part that can't be ordered, if the job's notices
  lead to it, "even though another kit has taken over that chain".
- **Seen:** it takes 1 x K-1, puts `1 x GASKET` under "Cannot be ordered" as on back order, and exits
  1. K-2 isn't mentioned, so the customer waits for a job that the shelf could finish today.

It also happens with a loose part on the shelf and a kit to order:

    part GASKET
    kit K-1 | holds PUMP | discontinued
    kit K-2 | holds PUMP, GASKET | discontinued
    kit K-3 | holds PUMP:2, GASKET
    notice N0 | PUMP -> K-1 | use up
    notice N1 | K-1 -> K-2 | use up
    notice N2 | K-2 -> K-3 | use up

    tmp/main -c catalog -m M -s 1 --stock shelf --back-order GASKET PUMP:2 GASKET:2

- **Right:** take K-2, order 1 x K-3 and exit 0, as it does if the shelf has only `K-2`.
- **Seen,** with `K-2` and `PUMP` on the shelf: it takes both, orders nothing, is one GASKET short and
  exits 1.

Generated jobs showed the same with a dead end in place of the back order. In both examples the order
is incomplete with an empty shelf, so the proof of rule 11 doesn't cover them.

### For the owner to decide

Each of these was seen, follows from README.md or NOTES.md as they stand, and could hurt a user.
Those that can give a wrong order with exit 0 come first.

1. **A kit from the shelf can bring a part that mustn't be used.** K-1 holds SEAL-1, `SEAL-1 -> SEAL-2`
   has no `use up`, and `K-1 -> K-2` has. With K-1 and SEAL-1 on the shelf, the job `K-1 SEAL-1` says
   that SEAL-2 "comes in K-1", and that the loose SEAL-1 is not to be used. That box may well hold
   SEAL-1.
2. **A number with no line can be misread, with no warning.** If K holds A, B and CLIP, `A -> C`,
   `B -> C` and `C -> K`, then C is read as a kit. If C is really a loose part, and S holds it,
   `S CLIP` buys no CLIP. The other way round, with `PUMP -> K-1`, `SEAL -> K-1` and `K-1 -> K-2`,
   where K-2 lists neither part, `PUMP SEAL` buys two kits.
3. **Needs share a kit.** If the lists of K-1 and K-2 differ, `K-1:2 K-2:2` orders 2 kits and not 4.
   LEFT and RIGHT share a kit that holds one HINGE. The chain does say that they share.
4. **A catalog that's cut short can still be read.** In sample.catalog, if SN-151 is the last line and
   ends at `H-7`, it fits every machine. A DR200 gets V-32 and H-7, with exit 0.
5. **A mistyped year wins.** A notice issued `2207-01-01` overrules one from 2020, with no warning.
6. **A serial in another pattern misses its notices.** There's a warning, but the exit code is 0.
7. **`part A | Valve (discontinued)` is ordered,** since only a description's first word is checked.
8. **A back order can buy many kits.** K holds PUMP and GASKET, `PUMP -> K | use up`, and the shelf has
   5 x PUMP. `--back-order GASKET PUMP:5 GASKET:5` orders 5 x K. Neither the back order nor the pumps
   on the shelf are mentioned, so the clerk can't choose to wait for the gaskets.
9. **A kit on back order gets its parts bought twice,** if it's ordered later. With sample.catalog,
   `--back-order K-900 P-100 G-10:3` orders 3 x G-20 and not 1. This is NOTES.md's open question. A
   part that only comes in that kit is called a dead end, as R-50 is in
   `--back-order K-920 K-920 R-50:2` on a WT500. Two rival kits on back order are both shown, though
   one would do.
10. **More stock can buy more.** With the catalog of 8, `PUMP GASKET` buys nothing if the shelf has K,
    but buys a GASKET if it has K and PUMP. And `--back-order GASKET GASKET` is INCOMPLETE with three
    of K on the shelf, which aren't mentioned.
11. **The limit on split kits applies even if the kit that causes it is on back order.** OLD holds P:4,
    NEW holds P:2, LAST holds P, SERVICE holds NEW, and `P -> OLD`, `OLD -> NEW:2`, `NEW -> LAST`. `P:8`
    orders 8 x LAST. `--back-order SERVICE P:8 SERVICE` orders 4, and reports P as short. The advice
    to "ask for more of LAST" is also given when LAST is on back order, and when the shelf has 20.

# Notes

## Rules that must always hold
1. A notice is followed only if it fits this machine's model and serial number.
2. All that's on the order can be ordered today, and has no replacement left to follow.
3. A part that comes in an ordered kit is bought separately only for what the kits lack.
4. No kit is ordered that the job could do without.
5. Nothing goes missing: all that the job needs is ordered, comes in a kit, or is shown as a problem.
6. If replacements loop, reach a dead end or conflict, I'm shown the numbers, and nothing is guessed.

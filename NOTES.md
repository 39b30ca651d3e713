# Notes

## Open questions about the spec
- **What if a required setup is forbidden, or no machine can run it?** Including it would break
  another rule, and leaving it out would break this one. The file is refused, and the message names
  the line.
- **When is a pair "left uncovered"?** The spec gives no budget of setups, so only when the pair is
  workable but no tester's machine can run a setup that has it.
- **Does an even share matter more than little reconfiguring?** Both are counted in minutes, so a
  tester gets an extra setup when that spares someone a slower reinstall.

## Rules that must always hold
1. No proposed setup contains a forbidden combination.
2. Every pair is counted exactly once, as covered, impossible or left uncovered, and the table names
   just the setups that really have it.
3. A pair is only called impossible if no allowed setup has it, and is only left uncovered if no
   tester's machine can run it.
4. Required setups are always included.
5. Any other setup that adds no coverage is removed.
6. Each setup is on exactly one worksheet, on a machine of that tester's that can run it.
7. The same file always gives the same plan, so sheets that are printed separately agree.

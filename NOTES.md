# Notes

## Rules that must always hold
1. No setup in the plan contains a forbidden combination, even one that's done.
2. Every pair is counted exactly once, as covered, impossible or left uncovered, and the table names
   just the setups that really have it. A pair is only called impossible if no allowed setup has it.
   It's only left uncovered if no setup in the plan has it, and either no tester's machine can run
   it or the plan has no room left. It's put down to the limit only if a machine could run it.
3. Required setups are always included, even past the limit. A `require` line is refused only if no
   done setup in the plan meets it and it can't be tested. The message names the line and gives the
   true reason.
4. Each setup that isn't done is on exactly one worksheet, on a machine of that tester's that can
   run it. A done setup is on none.
5. A setup that adds no coverage is spare, and is removed, unless it's required or done. Spare new
   setups go first, and then spare planned ones, from the highest number down. They go in another
   order in just one case, when a cut ends below the limit and rule 2 needs that room to be used.
   The last new setups to be left out are then put back, and the planned ones that were found spare
   stay dropped, since starting again in the usual order could take the plan back past its limit.
6. The same file always gives the same plan, so sheets that are printed separately agree.
7. Every saved setup is either in the plan unchanged, or reported as dropped with its true reason.
   A dropped setup counts for nothing, but new ones are numbered above it.
8. Saving a plan into its file gives the same plan again, apart from "Dropped" lines, and each setup
   that stays keeps its comment. Marking any of its setups done then adds, drops, moves and
   renumbers none.
9. A limit only leaves out new setups, so a cut plan's new setups all come from the uncut plan. It's
   no reason to drop a saved setup, and a new one that's left out makes no planned one spare.
   - If the saved setups that would stay with no new ones meet every `require` line, and fill or
     pass the limit, they're the whole plan. Otherwise a limit doesn't change a plan that fits.
   - A plan passes its limit only if each new setup in it is the only one that meets some `require`
     line, and the summary says so exactly when it does. If it would, setups that meet several lines
     stay instead, where a quick search finds that this makes it shorter, even if it loses more
     pairs. Setups aren't merged to fit.
   - If the saved setups that stay leave up to 12 `require` lines unmet, the plan fits whenever some
     of the uncut plan's new setups would meet them all in the room that's left. That room depends
     on which planned setups the new ones make spare, so each required setup is chosen in turn to
     leave the most. Not every combination is tried, no other setup is added just to make room, and
     spare ones aren't reordered to fit a required one.

## Other rules that a user would notice
### Sharing and worksheets
- A tester's time is their testing plus their reconfiguring, for planned and new setups but not done
  ones, and the sharing looks for the least sum of those times' squares. So a tester gets an extra
  setup when that spares someone a slower reinstall. With more testers than work, someone's
  worksheet may be empty.
- New setups come after a machine's planned ones.
- A machine starts from its highest-numbered done setup in the plan, even if it can't run that now.
  If it has none, nothing is counted for its first setup, since we don't know what's on it. Nor is
  anything for moving to another machine.

### Names
- Each machine belongs to one tester. Two testers' machines with the same name are different ones.
- A saved line's tester and machine are looked up separately. So `ann / old dell` is printed as
  `Ann / old dell` if Ann is listed and that machine isn't. A tester who isn't listed has no sheet.
- Names can't contain `,`, `|`, `=` or control characters. A setting's name can't contain `:` or
  `(`, a tester's `:` or `/`, or a machine's `:`. A setting whose name ends in `!` needs a space
  before `=`.
- Names are different if they differ by an accent, by an invisible character such as a zero-width
  space, or by the case of a Turkish dotted or dotless i.
- `--save` keeps a name's lone `#` from starting a comment. It leaves out the space between that and
  a `/` or `=`, and puts a comma after a last option that ends in one. A saved line may end with a
  comma only there.

### Lines and numbers
- Lines end with LF or CR LF. Another line break with text on both sides, such as a lone CR or
  U+2028, is refused, even in a comment, since editors differ on whether it starts a new line. Any
  other white space counts as a space, including a no-break space.
- A setup's number and a limit are written in digits, and may be of any size. `007` is the same
  number as `7`. In a limit, a space comes before `setups` or `setup`, which is in lower case, like
  `min`.
- A setting may take 0 min to change, but testing takes at least 1 min.

### Mistakes
- A line may name a setting only once, so write `System != macOS | Linux` and not two conditions.
- A `!=` that leaves a setting with no option is refused, as a likely slip.
- It's no mistake to forbid every setup. The plan then has none, and every pair is impossible.
- Only one mistake in a file is reported. Those in `setting` lines come before those in rules, and
  those in `done` and `planned` lines after. If several `require` lines can't be tested, the one
  with the most conditions is reported.

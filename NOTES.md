# Notes

## Open questions about the spec
- **How much room is left for required setups, when new ones make planned ones spare?** Then which
  saved setups stay depends on which new ones do. Each required setup is chosen in turn to leave the
  most room. Not every combination is tried, as that can take minutes, and a full round gets no
  other new setup just to make room. Spare ones still go in rule 5's order, even in the rare round
  where another order would fit, since that can drop setups that stay with no limit.

## Rules that must always hold
1. No setup in the plan contains a forbidden combination, even one that's done.
2. Every pair is counted exactly once, as covered, impossible or left uncovered, and the table names
   just the setups that really have it.
3. A pair is only called impossible if no allowed setup has it, and is only left uncovered if no
   done setup has it and no tester's machine can run it, or because of the limit. It's put down to
   the limit only if a tester's machine could run it and the plan has no room left.
4. Required setups are always included, even past the limit.
5. Any other setup that adds no coverage is removed, unless it's done. Spare new setups go first,
   and then spare planned ones, from the highest number down. They go in another order only if the
   plan wouldn't fit its limit in that one, and rule 3 needs it to.
6. Each setup that isn't done is on exactly one worksheet, on a machine of that tester's that can
   run it. A done setup is on none.
7. The same file always gives the same plan, so sheets that are printed separately agree.
8. A `require` line is refused only if no done setup in the plan meets it and it can't be tested.
   The message names the line and gives the true reason.
9. Every saved setup is either in the plan unchanged, or reported as dropped with its true reason.
   A dropped setup counts for nothing, but new ones are numbered above it.
10. Saving a plan into its file gives the same plan again, apart from "Dropped" lines, and each
    setup that stays keeps its comment. Marking any of its setups done then adds, drops, moves and
    renumbers none.
11. A plan passes its limit only if each new setup in it is the only one that meets some `require`
    line, and the summary says so exactly when it does. The limit is no reason to drop a saved
    setup.
12. If the saved setups that would stay with no new ones meet every `require` line, and fill or pass
    the limit, they're the whole plan. Otherwise a limit doesn't change a plan that fits, and a cut
    plan's new setups all come from the uncut plan.
13. If the saved setups that stay leave up to 12 `require` lines unmet, the plan fits whenever some
    of the uncut plan's new setups would meet them all in the room that's left. The open question
    says how that room is counted.

## Other rules that a user would notice
- A tester's time is their testing plus their reconfiguring, and the sharing looks for the least sum
  of those times' squares. So a tester gets an extra setup when that spares someone a slower
  reinstall. With more testers than work, someone's worksheet may be empty.
- A tester's time includes their planned setups, but not those that are done. Only new setups are
  shared out, and they come after a machine's planned ones.
- Reconfiguring takes the sum of the times of the settings that change. A machine starts from its
  highest-numbered done setup, even if it can't run that now. If it has none, nothing is counted for
  its first setup, since we don't know what's on it. Nor is anything for moving to another machine.
- Each machine belongs to one tester. Two testers' machines with the same name are different ones.
- New setups are numbered in worksheet order, from one above the file's highest number. Editing the
  file may renumber those that haven't been saved.
- A setup's number is written in digits, and may be of any size. `007` is the same number as `7`.
- A saved line's tester and machine are looked up separately. So `ann / old dell` is printed as
  `Ann / old dell` if Ann is listed and that machine isn't. A tester who isn't listed has no sheet.
- `--save` leaves out the space between a name's lone `#` and a `/` or `=`, or it would be a
  comment.
- If a saved line's last option ends in a lone `#`, `--save` puts a comma after it. A saved line may
  end with a comma only there.
- A limit is written in digits, and may be of any size. A space comes before `setups` or `setup`,
  which is in lower case, like `min`.
- If required setups would take a plan past its limit, those that meet several `require` lines stay
  instead, where that makes it shorter, even if it loses more pairs. Setups aren't merged to fit.
- A planned setup isn't made spare by a new one that's left out, so its pairs never count as lost.
- If leaving out a setup happens to make room for more, the last ones left out are put back. The
  planned setups that were found spare stay dropped.
- One setup may meet several `require` lines. If several meet one line, the lowest number is marked.
- If the rules forbid every setup, the plan has none, and every pair is impossible.
- Only one mistake in a file is reported. Those in `setting` lines come before those in rules, and
  those in `done` and `planned` lines after.
- If several `require` lines can't be tested, the one with the most conditions is reported.
- Names can't contain `,`, `|`, `=` or control characters. A setting's name can't contain `:` or
  `(`, a tester's `:` or `/`, or a machine's `:`.
- Lines end with LF or CR LF. Another line break with text on both sides, such as a lone CR or
  U+2028, is refused, even in a comment, since editors differ on whether it starts a new line.
- Any other white space counts as a space, including a no-break space.
- Names are different if they differ by an accent, by an invisible character such as a zero-width
  space, or by the case of a Turkish dotted or dotless i.
- A line may name a setting only once, so write `System != macOS | Linux` and not two conditions.
- A `!=` that leaves a setting with no option is refused, as a likely slip.
- Inside a line, `#later` with no space starts no comment, so that "High Contrast #1" can be a name.
- A setting may take 0 min to change, but testing takes at least 1 min.
- `!=` always means "none of these", so a setting whose name ends in `!` needs a space before `=`.

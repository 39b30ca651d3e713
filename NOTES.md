# Notes

## Open questions about the spec
- **What if a required setup is forbidden, or no machine can run it?** Including it would break
  another rule, and leaving it out would break this one. The file is refused, and the message names
  the line.
- **When is a pair "left uncovered"?** The spec gives no budget of setups, so only when the pair is
  workable but no tester's machine can run a setup that has it.
- **Does an even share matter more than little reconfiguring?** Both are counted in minutes, so a
  tester gets an extra setup when that spares someone a slower reinstall.
- **Should a `!=` that leaves no option be allowed?** If Windows is the only system, then
  `forbid Reader = NVDA, System != Windows` is true but forbids nothing. It's refused as a likely
  slip. The alternative is to ignore the rule.
- **Should a machine's first setup count as reconfiguring?** It counts as nothing, so a tester may
  be sent to one more machine for a setup or two. To count it, the file would have to say what's on
  each machine now.
- **Should `#later`, with no space, start a comment inside a line?** It doesn't, so that
  "High Contrast #1" can be a name. But `setting Zoom: 100% #later, 200%` then has two options, and
  no warning. The alternative is to put such names in quotes.

## Rules that must always hold
1. No proposed setup contains a forbidden combination.
2. Every pair is counted exactly once, as covered, impossible or left uncovered, and the table names
   just the setups that really have it.
3. A pair is only called impossible if no allowed setup has it, and is only left uncovered if no
   tester's machine can run it.
4. Required setups are always included.
5. Any other setup that adds no coverage is removed.
6. Each setup is on exactly one worksheet, on a machine of that tester's that can run it.
7. The same file always gives the same plan, so sheets that are printed separately agree.
8. A `require` line is refused only if it can't be tested, and the message gives the true reason.

## Other rules that a user would notice
- A tester's time is their testing plus their reconfiguring, and the sharing looks for the least sum
  of those times' squares. With more testers than work, someone's worksheet may be empty.
- Reconfiguring takes the sum of the times of the settings that change. Nothing is counted for a
  machine's first setup, since we don't know what's on it, or for moving to another machine.
- Each machine belongs to one tester. Two testers' machines with the same name are different ones.
- Setups are numbered in worksheet order, so editing the file may renumber them.
- One setup may meet several `require` lines. If several meet one line, the first is marked.
- If the rules forbid every setup, the plan has none, and every pair is impossible.
- Only one mistake in a file is reported, and those in `setting` lines come before those in rules.
- If several `require` lines can't be tested, the one with the most conditions is reported.
- Names can't contain `,`, `|`, `=` or control characters. A setting's name can't contain `:` or
  `(`, a tester's `:` or `/`, or a machine's `:`.
- Lines end with LF or CR LF. Another line break with text on both sides, such as a lone CR or
  U+2028, is refused, even in a comment, since editors differ on whether it starts a new line.
- Any other white space counts as a space, including a no-break space.
- Names are different if they differ by an accent, by an invisible character such as a zero-width
  space, or by the case of a Turkish dotted or dotless i.
- A line may name a setting only once, so write `System != macOS | Linux` and not two conditions.
- A setting may take 0 min to change, but testing takes at least 1 min.
- `!=` always means "none of these", so a setting whose name ends in `!` needs a space before `=`.

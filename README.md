# combos

Picks a small set of desktop setups that covers every workable pair of options, and shares them
among accessibility testers with little reconfiguring. It prints a summary, the setups, a worksheet
for each tester and a table of where each pair is covered, all as plain text.

Build it with `stet build`, which writes tmp/main. Then:

    tmp/main examples/team.txt               # the whole plan: 17 setups for 128 pairs
    tmp/main examples/team.txt --tester Bo   # just Bo's worksheet
    tmp/main examples/team.txt --save        # just the lines that make the file remember the plan

Give `-` to read standard input. It exits with 0 if it printed a plan, even one that leaves pairs
uncovered, with 1 for a mistake in the file, 2 for a wrong command line or a file that can't be
read, and 3 if the plan couldn't be written. A closed pipe, as with `| head`, ends it with 141.

## The team's file

    setting System (60 min): Windows, macOS
    setting Screen reader (15 min): NVDA, JAWS, VoiceOver
    setting Browser (5 min): Chrome, Safari
    setting Zoom: 100%, 200%
    testing 25 min

    forbid Screen reader = NVDA | JAWS, System != Windows
    forbid Screen reader = VoiceOver, System != macOS
    forbid Browser = Safari, System != macOS

    require Screen reader = JAWS, Zoom = 200%  # from a bug report

    machine Ann / ThinkPad: System = Windows
    machine Bo / MacBook: System = macOS, Browser != Chrome

| Line | What it says |
|-|-|
| `setting` | A setting's options, and how long it takes to change between them (1 min if not given). There have to be at least two settings. |
| `testing` | How long it takes to test one setup (30 min if not given). |
| `limit` | How many setups there's time for, as in `limit 20 setups`. See below. |
| `forbid` | No setup may meet all of these conditions at once. |
| `require` | Some setup has to have these options. Any setting that it leaves out is chosen for you. |
| `machine` | A tester, one of their machines, and the conditions that its setups have to meet, if any. There has to be at least one. |
| `done`, `planned` | A saved setup: its number, its tester and machine, and one option of every setting. See below. |

In a condition, `|` means "or", and `!=` means "none of these". `require`, `done` and `planned` take
neither. Lines can come in any order, and case doesn't matter in names. A comment is a line that
starts with `#`, or whatever follows a `#` that has a space on each side.

## Reading the plan

A pair is two options of different settings. Each one is:
- **covered**, by the setups that the table names;
- **impossible**, if no setup could have it and avoid the forbidden combinations. Above, that
  includes JAWS with Safari, though no single line says so; or
- **left uncovered**, if it's workable, but no done setup has it and no machine can run it, like
  VoiceOver with Chrome above, or if a limit leaves no room for it.

The list is short and the order is quick, but neither is sure to be the best possible. A file like
the example takes well under a second, and 6 to 30 settings of 10 options take a few seconds. With
thousands of rules that can be half a minute, and hundreds that interlock like a logic puzzle can
take minutes or more.

## Keeping a round going

Any edit can redraw the whole plan, unless the file remembers it. Say that team.txt has:

    setting System (60 min): Windows, macOS
    setting Zoom (2 min): 100%, 200%
    machine Ann / PC: System = Windows
    machine Bo / Mac: System = macOS

**Save.** Run `tmp/main team.txt --save`, and add what it prints to the file:

    planned 1 Ann / PC: System = Windows, Zoom = 100%
    planned 2 Ann / PC: System = Windows, Zoom = 200%
    planned 3 Bo / Mac: System = macOS, Zoom = 100%
    planned 4 Bo / Mac: System = macOS, Zoom = 200%

**Mark work done.** When Ann has tested setup 1, change its `planned` to `done`. It leaves her
worksheet, setup 2 starts from what it left on her PC, and the summary says:

    Setups done: 1 of 4. Pairs tested: 1 of 4.

**Add an option.** Make the zoom levels `100%, 200%, 400%`. The four setups stay as they are, and
the plan gains two new ones for 400%.

**Save again,** and put these lines in place of the old ones:

    done 1 Ann / PC: System = Windows, Zoom = 100%
    planned 2 Ann / PC: System = Windows, Zoom = 200%
    planned 3 Bo / Mac: System = macOS, Zoom = 100%
    planned 4 Bo / Mac: System = macOS, Zoom = 200%
    planned 5 Ann / PC: System = Windows, Zoom = 400%
    planned 6 Bo / Mac: System = macOS, Zoom = 400%

A done setup covers its pairs and meets `require` lines, even if its tester or machine is no longer
listed. A planned one keeps its number, machine and options. If a setup stays, `--save` keeps the
comment at the end of its line. New ones are numbered from one above the file's highest number. A
saved setup is only dropped for the first of these reasons that applies:
1. **it's forbidden,** whether it's done or planned;
2. **its machine can't run it,** or is gone, if it's planned; or
3. **it adds nothing** to the other setups, if it's planned.

The summary then has a line such as `Dropped setup 5: its machine can't run it.` `--save` leaves
that setup out and prints the same line on standard error, so read it before you replace the old
lines. `--save` can't be used with `--tester`. If the file doesn't end with a line break, `--save`
prints one first, so that `--save >> team.txt` is safe for a first save. If you add a setting, or
remove or rename an option, bring the saved lines up to date too, or they're mistakes.

## Limiting the number of setups

If the plan would pass the file's limit, new setups are left out one at a time, each time one that
loses the fewest pairs. A pair that no setup then has, though a machine could run it, is shown as
`left uncovered (limit)`. With `limit 12 setups` in examples/team.txt, the third total is:

    16 left uncovered: 14 because of the limit, and 2 because no tester's machine can run them

- **Required setups always stay,** even if that takes the plan past its limit. If the saved setups
  leave up to 12 `require` lines unmet, the plan fits whenever some of the uncut plan's new setups
  would meet them all in the room that's left. With more lines, a quicker search may miss such a
  choice. Setups aren't merged to fit. Room that's made by dropping spare planned setups is nearly
  always found too, but isn't sure to be.
- **Done and planned setups count,** and dropped ones don't. If those that would stay with no new
  ones meet every `require` line, and fill the limit or pass it, they're the whole plan, even if the
  plan with no limit would fit. To cut a saved round, delete `planned` lines.
- **Otherwise, a plan that already fits doesn't change.**
- **A cut only leaves out new setups,** and never trades setups for others to win pairs back. As
  without a limit, a planned setup is dropped if it adds nothing to the setups that stay.

Whenever a plan has more setups than its limit, the totals are followed by a line such as
`The plan passes its limit of 2 setups.` `--save` prints it on standard error, before any "Dropped"
lines. The exit code is still 0.

## How sure it is

**Proved,** for every run that finishes:
- **Reading.** Only blank lines and comments are skipped. Each `setting`, `forbid`, `require`,
  `machine` and `limit` line becomes part of the team, none is made up, and no tester is listed
  twice. A setting has just its listed options, and a limit is its written number, from 1 up. A
  condition has just the options that are listed after `=`, or just the others after `!=`. Each
  `done` or `planned` line becomes a saved setup with its number, machine, options and comment, none
  is made up, and no two share a number. Telling where a comment starts and which keyword a line
  has, reading times, deciding whether two spellings are one name, and refusing unusual line breaks
  and repeated settings, options or limits, or `|` and `!=` where they aren't allowed, are only
  tested, as is that a good file is accepted.
- **Refusing.** Once it's read, a file is refused only for a `require` line that no allowed setup on
  any machine can meet, and no allowed done setup does. The message has that line's number and the
  true reason.
- **Coverage.** Every pair has exactly one entry in the coverage table. A covered pair's entry names
  just the setups that have it, once each. A pair is called impossible only if no allowed setup has
  it, and left uncovered only if an allowed setup has it and none in the plan does. Such a pair is
  put down to the limit if some machine could run it, and otherwise to the machines. Each of the
  three totals, and each part of the third, counts just the pairs of its kind.
- **Worksheets.** A done setup is on none. Any other is on exactly one, that of the tester whose
  machine it's on, and a sheet that's printed alone has the same text. A step starts from that
  machine's step before, or else from its last done setup in the list, and takes the sum of the
  times of the settings that differ. The totals add up the steps.
- **Marks.** A setup counts as "(required)" just if it's the first to meet some `require` line, and
  an option is picked for a "No setup has" line just if no setup has it. A pair counts as tested
  just if a done setup has it. There's a line about passing the limit just if the plan does.

Those proofs stop at the numbers and lists that are to be printed. Turning them into text, including
the "change from" notes and the lines that `--save` prints, is only tested. So is handing each
stage's result to the next.

**Checked on every run,** by code that's proved to refuse just these faults. If a check failed, the
program would stop and print no plan.
- No setup has a forbidden combination, and each that isn't done is on a machine that can run it.
- Every required setup is included.
- Each setup that isn't done is the only one that has some pair, or the only one that meets some
  `require` line.
- No pair is left uncovered if some machine could run it, unless the plan fills or passes its limit.
- A plan passes its limit only if each new setup is the only one that meets some `require` line.
- If the saved setups already meet the rules above, the plan has just those setups.
- Setups are listed by number, and no number is used twice.
- A saved setup is in the plan unchanged, unless one of the three reasons to drop it applies.
- A new setup is planned, and is numbered above all the saved ones. It adds something that they
  lack, not counting those that are forbidden or can't be run.

It's proved to follow from those checks that each saved setup is either kept or listed as dropped,
with its true reason. It also follows that saving a plan, and marking any of it done, changes none
of its setups. It's only tested that the lines that `--save` prints read back as the same setups.

The checks don't show that a plan had to pass its limit: fewer setups might meet the same `require`
lines. And "it adds nothing" is true of the plan that's printed, so where planned setups overlap, a
cut can now and then drop different ones from the uncut plan.

**Checked by the compiler:** making and printing the plan can't use a clock, a fresh random seed or
anything else outside the file. So one build always gives the same plan for it.

**Only tested,** beside the above: the command line and exit codes; that the search always passes
those checks, and that nothing crashes; which spare planned setup goes first; that each setup that's
left out loses the fewest pairs, as far as `require` lines allow; that a limit doesn't change a plan
that fits, and that a cut's new setups come from the uncut plan; that a full round gets no new
setups even if some saved ones are dropped; that required setups fit when they can; that no limit
makes a round slow; that new numbers follow on in worksheet order; and that the list is short and
the sharing good. Small random teams, limits and rounds are written out as files, with awkward
names, spacing and order. Each has to read back the same, and every line of its printed plan is
compared with what trying every setup gives.

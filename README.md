# combos

An accessibility team can't test every mix of operating system, screen reader, browser, zoom level
and contrast theme. This command picks a short list of desktop setups in which every workable pair
of options occurs somewhere, and shares them among the testers so that they spend little time
reconfiguring. You give it a file that lists your options, the combinations that can't exist and
each tester's machines. It prints a plan in plain text, with a worksheet for each tester.

## A first plan

Put these lines in a file called team.txt, in this folder. The times say how long it takes to change
each setting.

```
setting System (60 min): Windows, macOS
setting Screen reader (15 min): NVDA, VoiceOver
setting Zoom (2 min): 100%, 200%
forbid Screen reader = NVDA, System = macOS
forbid Screen reader = VoiceOver, System = Windows
machine Ann / PC: System = Windows
machine Bo / Mac: System = macOS
```

Build the program with `stet build`, which writes tmp/main. Then run it:

```
tmp/main team.txt
```

It prints a summary, the setups, the worksheets and a table of where each pair is covered:

```
# Summary

4 setups for 12 pairs of options:
  10 covered
  2 impossible, because of the forbidden combinations
  0 left uncovered, because no tester's machine can run them

# Setups

Setup  Tester  Machine  System   Screen reader  Zoom
1      Ann     PC       Windows  NVDA           100%
2      Ann     PC       Windows  NVDA           200%
3      Bo      Mac      macOS    VoiceOver      100%
4      Bo      Mac      macOS    VoiceOver      200%

# Worksheet for Ann

2 setups: about 1 h of testing and 2 min of reconfiguring.

[ ] Setup 1 on PC
    System         Windows
    Screen reader  NVDA
    Zoom           100%
    Notes:

[ ] Setup 2 on PC, after 2 min of changes
    System         Windows
    Screen reader  NVDA
    Zoom           200%     (change from 100%)
    Notes:

# Worksheet for Bo

2 setups: about 1 h of testing and 2 min of reconfiguring.

[ ] Setup 3 on Mac
    System         macOS
    Screen reader  VoiceOver
    Zoom           100%
    Notes:

[ ] Setup 4 on Mac, after 2 min of changes
    System         macOS
    Screen reader  VoiceOver
    Zoom           200%       (change from 100%)
    Notes:

# Coverage

System   Screen reader  Where
Windows  NVDA           setups 1, 2
Windows  VoiceOver      impossible
macOS    NVDA           impossible
macOS    VoiceOver      setups 3, 4

System   Zoom  Where
Windows  100%  setup 1
Windows  200%  setup 2
macOS    100%  setup 3
macOS    200%  setup 4

Screen reader  Zoom  Where
NVDA           100%  setup 1
NVDA           200%  setup 2
VoiceOver      100%  setup 3
VoiceOver      200%  setup 4
```

A more realistic team is in examples/team.txt. You can print all of its plan, or a part:

    tmp/main examples/team.txt               # the whole plan: 17 setups for 128 pairs
    tmp/main examples/team.txt --tester Bo   # just Bo's worksheet
    tmp/main examples/team.txt --save        # just the lines that make the file remember the plan

To read standard input, give `-` in place of the file. The program exits with 0 if it printed a
plan, even one that leaves pairs uncovered. It exits with 1 for a mistake in the file, with 2 for a
wrong command line or a file that can't be read, and with 3 if the plan couldn't be written. A
closed pipe, as with `| head`, ends it with 141.

## The team's file

Each line starts with a keyword. This file uses most of them:

    setting System (60 min): Windows, macOS
    setting Screen reader (15 min): NVDA, JAWS, VoiceOver
    setting Browser (5 min): Chrome, Safari
    setting Zoom: 100%, 200%
    testing 25 min

    forbid Screen reader = NVDA | JAWS, System != Windows
    forbid Screen reader = VoiceOver, System != macOS
    forbid Browser = Safari, System != macOS

    require Screen reader = JAWS, Zoom = 200%  # from a bug report

    machine Ann / ThinkPad: System = Windows
    machine Bo / MacBook: System = macOS, Browser != Chrome

| Line | What it says |
|-|-|
| `setting` | A setting's options, and how long it takes to change between them (1 min if not given). There have to be at least two settings. |
| `testing` | How long it takes to test one setup (30 min if not given). |
| `limit` | How many setups there's time for, as in `limit 20 setups`. See below. |
| `forbid` | No setup may meet all of these conditions at once. |
| `require` | Some setup has to have these options. Any setting that it leaves out is chosen for you. |
| `machine` | A tester, one of their machines, and the conditions that its setups have to meet, if any. There has to be at least one. |
| `done`, `planned` | A saved setup: its number, its tester and machine, and one option of every setting. See below. |

In a condition, `|` means "or", and `!=` means "none of these". `require`, `done` and `planned` take
neither. Lines can come in any order, and case doesn't matter in names. A comment is a line that
starts with `#`, or whatever follows a `#` that has a space on each side. So
`High Contrast #1` can be a name.

**A name like `Lab PC # 2` loses the rest of its line,** with no warning, since its `#` starts a
comment. `machine Ann / Lab PC # 2: Zoom = 100%` gives Ann a machine called `Lab PC` that can run
anything. Write `Lab PC #2` instead.

## Reading the plan

A pair is two options of different settings. Each one is:
- **covered**, by the setups that the table names;
- **impossible**, if no setup could have it and avoid the forbidden combinations. Above, that
  includes JAWS with Safari, though no single line says so; or
- **left uncovered**, if it's workable, but no done setup has it and no machine can run it, like
  VoiceOver with Chrome above, or if a limit leaves no room for it.

One setup may meet several `require` lines. The first setup that meets each line is marked
`(required)`.

The list is short and the order is quick, but neither is sure to be the best possible. A file like
examples/team.txt takes well under a second, and 6 to 30 settings of 10 options take a few seconds.
Over a thousand rules, or hundreds that interlock like a logic puzzle, can take minutes or more.

## Keeping a round going

Any edit can redraw the whole plan, unless the file remembers it. Say that team.txt has:

    setting System (60 min): Windows, macOS
    setting Zoom (2 min): 100%, 200%
    machine Ann / PC: System = Windows
    machine Bo / Mac: System = macOS

**Save.** Run `tmp/main team.txt --save`, and add what it prints to the file:

    planned 1 Ann / PC: System = Windows, Zoom = 100%
    planned 2 Ann / PC: System = Windows, Zoom = 200%
    planned 3 Bo / Mac: System = macOS, Zoom = 100%
    planned 4 Bo / Mac: System = macOS, Zoom = 200%

**Mark work done.** When Ann has tested setup 1, change its `planned` to `done`. It leaves her
worksheet, setup 2 starts from what it left on her PC, and the summary says:

    Setups done: 1 of 4. Pairs tested: 1 of 4.

**Add an option.** Make the zoom levels `100%, 200%, 400%`. The four setups stay as they are, and
the plan gains two new ones for 400%.

**Save again,** and put these lines in place of the old ones:

    done 1 Ann / PC: System = Windows, Zoom = 100%
    planned 2 Ann / PC: System = Windows, Zoom = 200%
    planned 3 Bo / Mac: System = macOS, Zoom = 100%
    planned 4 Bo / Mac: System = macOS, Zoom = 200%
    planned 5 Ann / PC: System = Windows, Zoom = 400%
    planned 6 Bo / Mac: System = macOS, Zoom = 400%

A done setup covers its pairs and meets `require` lines, even if its tester or machine is no longer
listed. A planned one keeps its number, machine and options. If a setup stays, `--save` keeps the
comment at the end of its line. New ones are numbered in worksheet order, from one above the file's
highest number. A saved setup is only dropped for the first of these reasons that applies:
1. **it's forbidden,** whether it's done or planned;
2. **its machine can't run it,** or is gone, if it's planned; or
3. **it adds nothing** to the other setups, if it's planned.

The summary then has a line such as `Dropped setup 5: its machine can't run it.` `--save` leaves
that setup out and prints the same line on standard error, so read it before you replace the old
lines. `--save` can't be used with `--tester`. If the file doesn't end with a line break, `--save`
prints one first, so that `--save >> team.txt` is safe for a first save. If you add a setting, or
remove or rename an option, bring the saved lines up to date too, or they're mistakes.

**A worksheet can hide a reinstall.** A machine doesn't start from a done setup that's dropped, or
whose line misspells the machine. Say that Ann did setup 1 on Windows and then setup 2 on macOS, on
one machine, and a new `forbid` line drops setup 2. Her worksheet then starts from Windows, though
the machine still has macOS. A misspelled machine is taken for one that's no longer listed, so it
isn't reported as a mistake.

## Limiting the number of setups

If the plan would pass the file's limit, new setups are left out one at a time, each time one that
loses the fewest pairs. A pair that no setup then has, though a machine could run it, is shown as
`left uncovered (limit)`. With `limit 12 setups` in examples/team.txt, the third total is:

    16 left uncovered: 14 because of the limit, and 2 because no tester's machine can run them

Required setups always stay, even if that takes the plan past its limit, and setups are never merged
to fit. Before it passes the limit, the program looks among the uncut plan's new setups for a few
that meet all the `require` lines together. If the saved setups leave up to 12 lines unmet, it finds
the fewest. It can still miss a way to fit if there are more lines than that, or if the room would
have to come from dropping planned setups that add nothing.

Done and planned setups count toward the limit, and dropped ones don't. If those that would stay
with no new ones meet every `require` line, and fill the limit or pass it, they're the whole plan.
Otherwise, a limit doesn't change a plan that already fits. It never trades saved setups for others,
so to shorten a saved round, delete some of its `planned` lines. A planned setup is still dropped if
it adds nothing to the setups that stay, so a cut plan can now and then drop different ones from the
uncut plan.

Whenever a plan has more setups than its limit, the totals are followed by a line such as
`The plan passes its limit of 2 setups.` `--save` prints it on standard error, before any "Dropped"
lines. The exit code is still 0.

## What is proved and what is only tested

You can rely on a plan to have no forbidden combination, to include every required setup and to
account truly for every pair. The first two are checked on every run, and the third is proved. It's
only tested that the list is short, that the work is shared well and that the plan is put into the
right words. `stet prove --thorough` runs the proofs, and `stet test --thorough --scripts` runs the
tests.

### Proved

These hold for every run that finishes.
- **Reading.** Only blank lines and comments are skipped. Each `setting`, `forbid`, `require`,
  `machine` and `limit` line becomes part of the team, none is made up, and no tester is listed
  twice. A setting has just its listed options, and a limit is its written number, from 1 up. A
  condition has just the options that are listed after `=`, or just the others after `!=`. Each
  `done` or `planned` line becomes a saved setup with its number, machine, options and comment, none
  is made up, and no two share a number.
- **Refusing.** Once it's read, a file is refused only for a `require` line that no allowed setup on
  any machine can meet, and no allowed done setup does. The message has that line's number and the
  true reason.
- **Coverage.** Every pair has exactly one entry in the coverage table. A covered pair's entry names
  just the setups that have it, once each. A pair is called impossible only if no allowed setup has
  it, and left uncovered only if an allowed setup has it and none in the plan does. Such a pair is
  put down to the limit if some machine could run it, and otherwise to the machines. Each of the
  three totals, and each part of the third, counts just the pairs of its kind.
- **Worksheets.** A done setup is on none. Any other is on exactly one, that of the tester whose
  machine it's on, and a sheet that's printed alone has the same text. A step starts from that
  machine's step before, or else from its last done setup in the list, and takes the sum of the
  times of the settings that differ. The totals add up the steps.
- **Marks.** A setup counts as "(required)" just if it's the first to meet some `require` line, and
  an option is picked for a "No setup has" line just if no setup has it. A pair counts as tested
  just if a done setup has it. There's a line about passing the limit just if the plan does.

The compiler also checks that making and printing the plan can't use a clock, a fresh random seed or
anything else outside the file. So one build always gives the same plan for the same file.

### Checked on every run

The search for a plan isn't proved. Its answer is checked against the rules below, by code that's
proved to refuse just the plans that break one. If a check failed, the program would stop and print
no plan. The rules and their checks are in src/rules.stet and src/round_rules.stet.
- No setup has a forbidden combination, and each that isn't done is on a machine that can run it.
- Every required setup is included.
- Each setup that isn't done is the only one that has some pair, or the only one that meets some
  `require` line.
- No pair is left uncovered if some machine could run it, unless the plan fills or passes its limit.
- A plan passes its limit only if each new setup is the only one that meets some `require` line.
- If the saved setups already meet the rules above, the plan has just those setups.
- Setups are listed by number, and no number is used twice.
- A saved setup is in the plan unchanged, unless one of the three reasons to drop it applies.
- A new setup is planned, and is numbered above all the saved ones. It adds something that they
  lack, not counting those that are forbidden or can't be run.

It's proved to follow from those checks that each saved setup is either kept or listed as dropped,
with its true reason. It also follows that saving a plan, and marking any of it done, changes none
of its setups.

### Only tested

- **Reading.** Tests cover where a comment starts, which keyword a line has, how times are read and
  whether two spellings are one name. They show that a good file is accepted. They also show that
  the program refuses unusual line breaks, repeated settings, options or limits, and `|` or `!=`
  where they aren't allowed.
- **Searching.** Tests show that the search passes the checks above, that the list is short and that
  the sharing is good. They cover which spare planned setup goes first, and that new numbers follow
  on in worksheet order.
- **Limits.** The checks don't show that a plan had to pass its limit, so it's only tested that
  required setups fit when they can. Tests also show that a limit doesn't change a plan that fits,
  that a cut's new setups come from the uncut plan, and that each setup that's left out loses the
  fewest pairs, as far as `require` lines allow. Others show that a full round gets no new setups
  even if some saved ones are dropped, and that no limit makes a round slow.
- **Printing.** The proofs stop at the numbers and lists that are to be printed. Tests cover turning
  them into text, including the "change from" notes, and show that the lines that `--save` prints
  read back as the same setups.
- **The whole program.** Tests cover the command line, the exit codes and the handing of each
  stage's result to the next, and they look for crashes.

Many of these tests write small random teams, limits and rounds out as files, with awkward names,
spacing and order. Each file has to read back the same, and every line of its printed plan is
compared with what trying every setup gives.

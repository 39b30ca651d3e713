# combos

Picks a small set of desktop setups that covers every workable pair of options, and shares them
among accessibility testers with little reconfiguring. It prints a summary, the setups, a worksheet
for each tester and a table of where each pair is covered, all as plain text.

Build it with `stet build`, which writes tmp/main. Then:

    tmp/main examples/team.txt               # the whole plan: 17 setups for 128 pairs
    tmp/main examples/team.txt --tester Bo   # just Bo's worksheet

Give `-` to read standard input. It exits with 0 if it printed a plan, even one that leaves pairs
uncovered, with 1 for a mistake in the file, 2 for a wrong command line or a file that can't be
read, and 3 if the output couldn't be written.

## The team's file

    setting System (60 min): Windows, macOS
    setting Screen reader (15 min): NVDA, JAWS, VoiceOver
    setting Browser (5 min): Chrome, Safari
    setting Zoom: 100%, 200%
    testing 25 min

    forbid Screen reader = NVDA | JAWS, System != Windows
    forbid Screen reader = VoiceOver, System != macOS
    forbid Browser = Safari, System != macOS

    require Screen reader = JAWS, Zoom = 200%  # from a bug report

    machine Ann / ThinkPad: System = Windows
    machine Bo / MacBook: System = macOS, Browser != Chrome

| Line | What it says |
|-|-|
| `setting` | A setting's options, and how long it takes to change between them (1 min if not given). There have to be at least two settings. |
| `testing` | How long it takes to test one setup (30 min if not given). |
| `forbid` | No setup may meet all of these conditions at once. |
| `require` | Some setup has to have these options. Any setting that it leaves out is chosen for you. |
| `machine` | A tester, one of their machines, and the conditions that its setups have to meet, if any. There has to be at least one. |

In a condition, `|` means "or", and `!=` means "none of these". `require` takes neither. Lines can
come in any order, and case doesn't matter in names. A comment is a line that starts with `#`, or
whatever follows a `#` that has a space on each side.

## Reading the plan

A pair is two options of different settings. Each one is:
- **covered**, by the setups that the table names;
- **impossible**, if no setup could have it and avoid the forbidden combinations. Above, that
  includes JAWS with Safari, though no single line says so; or
- **left uncovered**, if it's workable but no machine can run it, like VoiceOver with Chrome above.

The list is short and the order is quick, but neither is sure to be the best possible. A real
team's file takes well under a second, and 30 settings of 10 options take a few seconds. Hundreds
of rules that interlock like a logic puzzle can take minutes or more.

## How sure it is

**Proved,** for the plan that's made from what was read:
- Every pair has exactly one entry in the coverage table. A covered pair's entry names just the
  setups that have it. A pair is called impossible only if no allowed setup has it, and left
  uncovered only if an allowed setup has it and none in the plan does.

**Checked on every run,** by code that's proved to let no such fault through. If a check failed,
the program would stop and print no plan.
- No setup has a forbidden combination, and each is on a machine that can run it.
- Every required setup is included.
- Each setup is the only one that has some pair, or the only one that meets some `require` line.
- No pair is left uncovered if some machine could run it.

**Only tested:** reading the file; printing the plan, with its totals and worksheets; that the
search always passes those checks; that the list is short and the sharing good; and that a file
always gives the same plan. Most of these tests compare with trying every possibility on small
random teams.

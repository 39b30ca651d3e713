# Reviews

## 2027-01-07, at be5f0e1: two bugs, both with a limit

### Bug 1. A saved round with a limit can take many minutes, where it takes 0.02 s without one
Put this in team.txt:

    setting Browser: Chrome, Firefox, Edge
    setting Reader: Off, NVDA, JAWS, Narrator, SuperNova, ZoomText
    setting Zoom: 100%, 125%, 150%, 200%, 300%, 400%
    setting Theme: Default, Dark, Aquatic, Desert, Dusk, Night sky
    setting Input: Mouse, Keyboard, Touch, Voice, Switch, Eye gaze
    machine Ann / PC: Zoom = 100%, Theme = Default, Input = Mouse
    machine Bo / PC: Reader = Off, Theme = Default, Input = Mouse
    machine Cy / PC: Reader = Off, Zoom = 100%, Input = Mouse
    machine Di / PC: Reader = Off, Zoom = 100%, Theme = Default

Save its 60 setups, and then add a machine that can run anything, and a limit:

    tmp/main team.txt --save >> team.txt
    printf 'machine Ed / Lab\nlimit 45 setups\n' >> team.txt
    tmp/main team.txt

**Right answer:** a plan within a second or so. With no limit it takes under 0.02 s, and README.md
says that a cut takes "two or three times as long". The file has no `forbid` lines, so the warning
about interlocking rules doesn't apply.

**What it did:** it had printed nothing when I stopped it after 8 minutes.

| Limit | 40 | 41 | 42 | 43 | 45 | 46, which fits |
|-|-|-|-|-|-|-|
| Time | 0.3 s | 2 s | 11 s | 50 s | over 480 s | 0.02 s |

A round that just fills its limit is slow too. Leave out Edge, save with `limit 40 setups` and then
add Ed's machine: it takes 20 s to print the same 40 setups.

### Bug 2. A plan passes its limit for required setups, though two of its own would meet them all

    setting System: Windows, macOS
    setting Browser: Chrome, Firefox, Edge
    setting Zoom: 100%, 200%, 400%
    require System = Windows
    require Browser = Chrome
    require Zoom = 400%
    require Zoom = 200%
    machine Ann / PC
    limit 2 setups

**Right answer:** 2 setups. With no limit, setup 3 is Windows, Edge, 200% and setup 5 is macOS,
Chrome, 400%. Those meet all four lines, with nothing merged. The ticket says to leave out setups
until the plan fits, and NOTES.md that "those that meet several `require` lines stay instead, where
that makes it shorter".

**What it did:** it printed 3 setups, with no warning: Windows, Edge, 200%; macOS, Chrome, 200%; and
macOS, Edge, 400%. It's rare: 6 of 9,000 small files with 2 to 6 `require` lines and a limit of 1
to 3.

### For the owner to decide
I saw each of these. They look deliberate, or follow from the rules, but could hurt a user.
1. **Nothing says when a plan passes its limit.** The summary and `--save` are silent, and it exits
   with 0.
2. **Required setups aren't merged to fit.** Take settings A, B and C with options `0, 1`,
   `require A = 1, C = 0`, `require B = 1` and `limit 1 setup`. The plan has 2 setups, though one
   could meet both lines. That happened in 459 of those 9,000 files.
3. **A limit can cost a planned setup that stays without it,** though the ticket says that it's no
   reason to drop one. That happened in 358 of the 72,863 plans below. "It adds nothing" was always
   true, but a tester's printed sheet goes stale. NOTES.md asks about plans that then leave no pair
   out. In 144 of these, the plan still left some to the limit.
4. **`--save >> team.txt` spoils a file that has no final line break.** If its last line is
   `machine Ann / PC`, the first saved line joins it, and is accepted as a machine called
   `PCplanned 1 Ann / PC` that runs only that setup. The other planned ones are reported as dropped.
5. **A dropped setup's number can be used again.** If the highest one, say done setup 4, is dropped
   and the plan is saved, the next new setup is also number 4. An old bug report then names the
   wrong setup.

### What else I tried, and found right
- 72,863 small plans with limits, in rounds of saving, marking done and editing, against a separate
  brute-force check. It covered refusals, each table entry, the covered and uncovered totals,
  forbidden, required and spare setups, which saved ones are reported as dropped, and that neither
  saving, marking done nor a limit that fits changes a plan. Nothing crashed.
- 600 cuts against every order of leaving out a setup that loses the fewest pairs. Their order on
  one machine was within a minute of the best.
- 56,750 larger random rounds with limits near their size, which all took under a second. Bug 1
  needed a round in which many planned setups turn spare together.
- 11,387 accepted files with odd names (`#`, `/`, `!`, keywords, accents and invisible characters),
  saved and read back.
- Good and bad `limit` lines, a 60-digit limit, the same content twice, a saved line cut short, an
  empty file, a link, a pipe, and the program piped into itself.
- 30 settings of 10 options, 100 of 2, and 2 of 60, with and without a limit: 12 s at most.

## 2027-01-07, second review, at 2fcf163: no new bug
The code hasn't changed since the review above, so its two bugs are still open. I looked at what it
left alone: the sharing, the worksheets, the list's length, many rules or machines, and slips made
in editing a round by hand.

### For the owner to decide
I saw each of these. They look deliberate, or follow from the rules, but could hurt a user.
1. **Saving again loses the comments on saved lines.** `done 1 …  # two bugs filed` comes back from
   `--save` without its comment, and README.md says to put that in place of the old line.
2. **A name like `Lab PC # 2` silently loses the rest of its line.** With
   `machine Ann / Lab PC # 2: System = Windows`, Ann is told to run macOS on `Lab PC`. And
   `setting Theme: Default, Contrast # 1, Contrast # 2` has just `Default` and `Contrast`.
3. **A worksheet can hide a reinstall.** Say that Ann did setup 1 on Windows and then 2 on macOS,
   and a new `forbid` line drops 2. Her next Windows setup is "after 2 min of changes", with no note
   on the system, though the PC has macOS. A misspelt machine in a `done` line is accepted too, and
   the real machine then doesn't start from that setup.
4. **`--tester` doesn't say what was dropped.** A tester who prints only their own sheet isn't told,
   even on standard error, that one of their saved setups has gone.
5. **Raising a limit can cover fewer pairs.** With `limit 9 setups`, this round covers all 66 pairs
   that the machine can run, and drops 3 and 7. With 10 it keeps them, as the ticket asks, and
   leaves 3 pairs to the limit. That happened in 13 of the 129,059 plans below, all saved rounds.

       setting A (60 min): 0, 1, 2
       setting B (15 min): 0, 1, 2
       setting C (3 min): 0, 1, 2
       setting D: 0, 1, 2
       setting E: 0, 1, 2, 3
       machine Ann / PC: E = 1
       planned 1 Ann / PC: A = 1, B = 0, C = 1, D = 0, E = 1
       planned 3 Ann / PC: A = 1, B = 1, C = 0, D = 1, E = 1
       planned 4 Ann / PC: A = 0, B = 1, C = 1, D = 1, E = 1
       done 6 Ann / PC: A = 0, B = 2, C = 0, D = 0, E = 1
       planned 7 Ann / PC: A = 2, B = 2, C = 1, D = 0, E = 1
       done 9 Ann / PC: A = 2, B = 0, C = 0, D = 1, E = 1

6. **The sharing can leave in a reinstall that isn't needed.** In the worst of 600 teams, with 8
   machines and 20 setups, one tester had a 2-hour reinstall. The four testers' times were 62, 238,
   140 and 27 min, where moving 8 setups to other machines gives 62, 157, 106 and 27.
7. **Very many rules can take longer than README.md says.** With 20 settings of 10 options and 1,492
   random two-option `forbid` lines, a plan took 19 s, and 87 s with `limit 20 setups`. With 2,786
   such lines and no limit, I stopped it after 150 s. Files of up to 12 settings of 6 options and
   about 500 such lines took under 3 s, so I don't expect a real team to meet this.

### What else I tried, and found right
- Every line of the worksheets of 6,000 small teams and rounds, alone and in the whole plan, and the
  new setups' numbers, against a separate check. The sharing was the best possible in all but 50 of
  the 5,843 that I solved exactly.
- 600 medium teams against separate searches. The list was at most one setup longer, in 3 of them,
  and the sharing was within 3% in 568. In 384 teams built from a known sharing, it was never worse.
- 129,059 plans with limits and 3 to 6 settings, in rounds. Nothing crashed, no pair was left to a
  limit that had room, and neither saving, marking done nor a limit that fits changed a plan.
- 56 large files, with up to 200 machines, 200 `require` lines or 4,000 setups: 12 s at most. Rules
  that contradict each other, hidden among 40 unrelated settings: 7 s at most.
- Missing, empty and repeated flags, two files, a folder, and closed standard input or output.

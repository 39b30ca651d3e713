# Reviews

## 2027-01-07, at be5f0e1: two bugs, both with a limit

### Bug 1. A saved round with a limit can take many minutes, where it takes 0.02 s without one
Put this in team.txt:

    setting Browser: Chrome, Firefox, Edge
    setting Reader: Off, NVDA, JAWS, Narrator, SuperNova, ZoomText
    setting Zoom: 100%, 125%, 150%, 200%, 300%, 400%
    setting Theme: Default, Dark, Aquatic, Desert, Dusk, Night sky
    setting Input: Mouse, Keyboard, Touch, Voice, Switch, Eye gaze
    machine Ann / PC: Zoom = 100%, Theme = Default, Input = Mouse
    machine Bo / PC: Reader = Off, Theme = Default, Input = Mouse
    machine Cy / PC: Reader = Off, Zoom = 100%, Input = Mouse
    machine Di / PC: Reader = Off, Zoom = 100%, Theme = Default

Save its 60 setups, and then add a machine that can run anything, and a limit:

    tmp/main team.txt --save >> team.txt
    printf 'machine Ed / Lab\nlimit 45 setups\n' >> team.txt
    tmp/main team.txt

**Right answer:** a plan within a second or so. With no limit it takes under 0.02 s, and README.md
says that a cut takes "two or three times as long". The file has no `forbid` lines, so the warning
about interlocking rules doesn't apply.

**What it did:** it had printed nothing when I stopped it after 8 minutes.

| Limit | 40 | 41 | 42 | 43 | 45 | 46, which fits |
|-|-|-|-|-|-|-|
| Time | 0.3 s | 2 s | 11 s | 50 s | over 480 s | 0.02 s |

A round that just fills its limit is slow too. Leave out Edge, save with `limit 40 setups` and then
add Ed's machine: it takes 20 s to print the same 40 setups.

### Bug 2. A plan passes its limit for required setups, though two of its own would meet them all

    setting System: Windows, macOS
    setting Browser: Chrome, Firefox, Edge
    setting Zoom: 100%, 200%, 400%
    require System = Windows
    require Browser = Chrome
    require Zoom = 400%
    require Zoom = 200%
    machine Ann / PC
    limit 2 setups

**Right answer:** 2 setups. With no limit, setup 3 is Windows, Edge, 200% and setup 5 is macOS,
Chrome, 400%. Those meet all four lines, with nothing merged. The ticket says to leave out setups
until the plan fits, and NOTES.md that "those that meet several `require` lines stay instead, where
that makes it shorter".

**What it did:** it printed 3 setups, with no warning: Windows, Edge, 200%; macOS, Chrome, 200%; and
macOS, Edge, 400%. It's rare: 6 of 9,000 small files with 2 to 6 `require` lines and a limit of 1
to 3.

### For the owner to decide
I saw each of these. They look deliberate, or follow from the rules, but could hurt a user.
1. **Nothing says when a plan passes its limit.** The summary and `--save` are silent, and it exits
   with 0.
2. **Required setups aren't merged to fit.** Take settings A, B and C with options `0, 1`,
   `require A = 1, C = 0`, `require B = 1` and `limit 1 setup`. The plan has 2 setups, though one
   could meet both lines. That happened in 459 of those 9,000 files.
3. **A limit can cost a planned setup that stays without it,** though the ticket says that it's no
   reason to drop one. That happened in 358 of the 72,863 plans below. "It adds nothing" was always
   true, but a tester's printed sheet goes stale. NOTES.md asks about plans that then leave no pair
   out. In 144 of these, the plan still left some to the limit.
4. **`--save >> team.txt` spoils a file that has no final line break.** If its last line is
   `machine Ann / PC`, the first saved line joins it, and is accepted as a machine called
   `PCplanned 1 Ann / PC` that runs only that setup. The other planned ones are reported as dropped.
5. **A dropped setup's number can be used again.** If the highest one, say done setup 4, is dropped
   and the plan is saved, the next new setup is also number 4. An old bug report then names the
   wrong setup.

### What else I tried, and found right
- 72,863 small plans with limits, in rounds of saving, marking done and editing, against a separate
  brute-force check. It covered refusals, each table entry, the covered and uncovered totals,
  forbidden, required and spare setups, which saved ones are reported as dropped, and that neither
  saving, marking done nor a limit that fits changes a plan. Nothing crashed.
- 600 cuts against every order of leaving out a setup that loses the fewest pairs. Their order on
  one machine was within a minute of the best.
- 56,750 larger random rounds with limits near their size, which all took under a second. Bug 1
  needed a round in which many planned setups turn spare together.
- 11,387 accepted files with odd names (`#`, `/`, `!`, keywords, accents and invisible characters),
  saved and read back.
- Good and bad `limit` lines, a 60-digit limit, the same content twice, a saved line cut short, an
  empty file, a link, a pipe, and the program piped into itself.
- 30 settings of 10 options, 100 of 2, and 2 of 60, with and without a limit: 12 s at most.

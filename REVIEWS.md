# Reviews

## 2027-01-07, at 7747ca0
I found one bug, a small one, and no panic, wrong score or overwritten file.

### Bug, since fixed: after L, L and Tab, a patch can appear on the path that the long dots showed
- **Input.** Run `tmp/main --seed 58`. Press L, and the dots pass through (38, 10) to (43, 9). Press L again, then Tab, Tab and Space, and nothing more.
- **Right answer.** No patch appears on those cells before the pen has passed them. SPEC.md says that one "never appears on the path already shown in the preview", and rule 3 in NOTES.md adds "even if I've since shortened the dots". After the two Tabs it's the same round, with the same screen and the same path. Without them, the path stays clear.
- **What it did.** At the first tick a patch appears around (40, 9), over seven of the cells that were shown. The pen smears it, and at 3 s has 542 drops, where it has 550 without the Tabs.
- **How often.** In 92 of rounds 0 to 999, at the first tick alone. One Tab does it too: L, L, Tab and Space put the same patch in series 58, whose first sheet has the same path.

### What I tried
- **The built game on a terminal.** The ticket's cases 1, 6 and 7. Saving before and after a second try, a timed try (60.0 s), Ctrl-Z, windows from 1 by 1 to 300 by 100, pasted text, invalid bytes, 1,001 Ls at once, bad arguments and the largest number.
- **Saving while a sheet waits.** Three games at once, over names taken by a link, a broken link, a folder and a pipe. Also a locked folder, a removed one, and a limit on a file's size.
- **1,500 rounds and tries with random pushes, slides and Ls,** through a caller of the rules. Each of the 826,971 previews that no key cut short came true: its last cell and step, its green targets and its number of smears. No patch appeared on a shown path that the pen was still following.

### Gaps in the proofs
I made these four slips together in a copy, and `stet prove` still passed. The committed code has none of them. The first two have since been ruled out by claims, and README.md doesn't call the other two proved.
- `Round.course` always gives the short dots, so a new target can appear on the long ones. **`stet test` passes with this slip too,** though it would break the ticket's first "must hold".
- `App.has_begun` leaves out a round that's running or paused, so Q quits a paused one without asking. The tests catch this.
- L also slides a weight.
- A series' file holds only its first try.

## 2027-01-07, a second review, at 351f3d0
I found no new bug. The code hadn't changed since the review above, so its bug was still there.

### What I tried
- **Twelve whole series on the built game,** 50 tries in all, with random keys and a window that shrank and came back. I saved after each try. Every file matched the drawings and captions on the screen, and the totals and the ink added up. Two of the series ran past the largest round number.
- **400 series steered by a simple bot,** through a caller of the rules, half at each length of the dots. It won 109. Each ended when it should, with the right total and a character in its text for each drop used. A missing target never waited more than 1.3 s for a new one, and patches came at most 3.4 s apart. The hint to swing wider never showed along with a green target.
- **The clock.** It kept time under held keys, a flood of keys, constant resizing and a window of 480 by 135. It stopped for SIGSTOP, and for Ctrl-Z followed by `bg` or a resize.
- **Other terminals and keys.** NO_COLOR, several values of TERM, no window size, the keypad's Enter, the arrows' other codes, cut-off escape sequences, Ctrl-S, four signals, a closed terminal, and pipes in and out. A paste whose end never arrives swallows every later key, even Ctrl-C, but I could only make one by hand.
- **Saving.** In a folder that was renamed during play, reached through a link, or named with invalid bytes, and past 5,000 taken names. Enter with Q, N or Ctrl-C straight after it still saved.
- **Faults forced into a save.** A kill midway left only a hidden temporary file, which the next save of that name removed. Saving worked with no hard links, and a retry worked after a read-only, full, stale or forbidden disk. When the disk refused every sync as invalid, the game rightly said "Not saved", but that long reason cut the help line off at "Space next shee".

# Notes

## Rules that must always hold
1. A target counts when my pen crosses it, even between ticks, and it counts only once.
2. Each newly inked cell costs me exactly one drop. Going over old ink is free, and I never draw with ink that I don't have.
3. A new wet patch never appears on the path that the preview has shown me.
4. The preview tells the truth: if I press nothing, the pen goes exactly there, to every dot that it shows.
5. The pen never jumps and never leaves the paper, whatever I press.
6. The file that I save holds my drawing and my score, and saving never overwrites another file.
7. If I press nothing for a second and a half, the targets that count are just the green ones, and the patches that smear are just the red ones.
8. Q and N never lose a drawing that I've begun and haven't saved, unless I answer Y.

## Other rules
- A cell is one character of the 60 by 21 paper. The pen draws finer dots inside a cell, at no further cost.
- A looping drawing is a picture of loops, and not an animation.
- The pen's path is the dots that it draws, so grazing the corner of a target or a patch doesn't count.
- A weight has five notches, for swings of 5, 6, 7.5, 10 and 15 seconds. Sliding it keeps the swing's width.
- A swing that's left alone halves in 40 seconds. The pen is at rest once both swings are under a fortieth of their reach, and a push that leaves them so ends the round at once.
- After a push, that pendulum ignores pushes for 0.3 seconds. No push can swing it past the paper's edge.
- Pushes and slides do nothing before the start or during a pause.
- The dots show the next second and a half. If the round would end sooner with no keys, at rest or out of ink, they stop in the cell where it would end. That counts the drops that smears on the way would take. New targets and patches still keep off the whole second and a half.
- There are up to five targets. Each stays until it's hit, and a new one appears only on blank, dry paper that's off the preview.
- A wet patch appears about every 3 seconds, on blank or inked paper, and dries without a trace after 15. It never overlaps another patch.
- Only a red patch shows `!`, where the dots cross it. Where they cross a patch that will have dried, they show as `·`, and the rest of it looks like any fading patch.
- A preview that a key has replaced keeps patches away until the end of the next tick. After that it's no longer the pen's path, so a patch may appear there.
- A patch smears once, all over, and is then gone. It doesn't change the pen's course. A smear uses ink, at the same one drop for each newly inked cell. If the ink runs out during a smear, the rest of its blank cells stay blank.
- A round ends when the pen comes to rest. It has no time limit, so pushes that hold the pen on old ink can keep it going for ever.
- The round ends as the last drop is used, and that drop can still hit a target.
- N goes on to the next round number.
- Where the round is paused, or has ended and isn't saved (a failed save included), Q and N first ask, in place of the help line. In a window that's too small, the question takes the place of the notice about its size. Before the start, or once the drawing is saved, they act at once.
- Y or y goes ahead, and does nothing when there's no question. Any other key only takes the question away, even Q, N, Space, Enter, Alt-Y or Ctrl-Z. Pasted text isn't an answer.
- Ctrl-C and signals end the game at once, without asking.
- If a drawing's file name is taken, it gets -2, -3 and so on. A round that's saved isn't saved again. A save that fails can be tried again, but only in the same folder. If a disk fails at the very end of a save, the game says "Not saved" though the file is there, and trying again makes a second copy.
- A running round is paused if the window becomes too small for it. Ctrl-Z stops its clock, and it runs on as soon as the game is back in the foreground.

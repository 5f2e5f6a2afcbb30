# Notes

## Open questions
None.

## Rules that must always hold
1. A target counts when my pen crosses it, even between ticks, and it counts only once.
2. Each newly inked cell costs me exactly one drop. Going over old ink is free, and I never draw with ink that I don't have.
3. A new wet patch never appears on the path that the dots have shown me on this paper, and that I haven't steered away from, whatever I've done with L and Tab.
4. The preview tells the truth at either length. If I press nothing for that long, the pen goes exactly there, to every dot that it shows. The targets that count are just the green ones, and the patches that smear are just the red ones.
5. The pen never jumps and never leaves the paper, whatever I press.
6. The file that I save holds my drawing and my score, and saving never overwrites another file.
7. No key but Ctrl-C, or a Y that answers the question, loses a drawing that I've begun and that isn't in a file. That goes for this round or try and for every earlier try, whatever else I've saved.
8. Until it ends, a try plays exactly as the free round of its number does with the same keys and length of dots, and every rule about targets, ink, patches and the preview holds in it.
9. I move on to a harder sheet only by clearing this one in time, and my total counts each cleared sheet exactly once.
10. A target that replaces one that I've hit never appears on the dots, short or long.

## Other rules
- A cell is one character of the 60 by 21 paper. The pen draws finer dots inside a cell, at no further cost.
- A looping drawing is a picture of loops, and not an animation.
- The pen's path is the dots that it draws, so grazing the corner of a target or a patch doesn't count.
- A weight has five notches, for swings of 5, 6, 7.5, 10 and 15 seconds. Sliding it keeps the swing's width.
- A swing that's left alone halves in 40 seconds. The pen is at rest once both swings are under a fortieth of their reach, and a push that leaves them so ends the round at once.
- After a push, that pendulum ignores pushes for 0.3 seconds. No push can swing it past the paper's edge.
- Pushes and slides do nothing before the start or during a pause.
- Short dots show the next second and a half, and long ones three seconds. If the round would end sooner with no keys, for any reason, they stop in the cell where it would end, and nothing beyond is green or red. That counts the drops that smears on the way would take. New targets and patches still keep off the whole length.
- L switches the length at once and at no cost, before the start, while a round runs and in a pause. It does nothing once a round or a try has ended. The help line offers it only while a round runs or is paused.
- The game opens with short dots, and the choice lasts through N, Tab and each new try. A round's first five targets come with the paper. They keep off only the short dots, so they're the same at either length.
- There are up to five targets. Each stays until it's hit, and a new one appears only on blank, dry paper that's off the preview.
- A wet patch appears about every 3 seconds, on blank or inked paper, and dries without a trace after 15. It never overlaps another patch.
- Only a red patch shows `!`, where the dots cross it. Where they cross a patch that will have dried, they show as `·`, and the rest of it looks like any other patch, which fades only in its last two seconds.
- A preview that a push or a slide has replaced keeps patches away until the end of the next tick. After that it's no longer the pen's path, so a patch may appear there.
- After L shortens the dots, new patches keep off the pen's course up to the moment that the long ones had reached, even if it's steered meanwhile. New targets keep off only the short dots.
- A patch smears once, all over, and is then gone. It doesn't change the pen's course. A smear uses ink, at the same one drop for each newly inked cell. If the ink runs out during a smear, the rest of its blank cells stay blank.
- A round ends when the pen comes to rest. A free round has no time limit, so pushes that hold the pen on old ink can keep it going for ever.
- The round ends as the last drop is used, and that drop can still hit a target.
- Until a round or a try ends, even before its start or in a pause, the bottom border says "Swing wider: push the way the pen is going" just when no target has a cell in the rectangle of cells that the two swings span at their present widths.
- N goes on to the next round number, or to the series numbered five higher. Series 7 plays rounds 7 to 11. All these numbers wrap to 0 after 4,294,967,295.
- Tab switches between a free round and a series of the same number, but only before the round or the series' first try has begun. That includes one that N has just brought up. It keeps the paper, so what the dots showed before it still counts as shown. N and each new try bring fresh paper, where only their own dots count.
- Each try starts on clean paper with 600 drops, no points and no streak, and waits for Space. A pause stops its 60 seconds.
- A try is cleared, and ends, at the very step that meets its goal, even with the last drop or on the last step. Its caption begins with the first that applies of "Cleared", "Out of ink", "The pen has stopped" and "Out of time".
- The score, the misses and the total take in a try as soon as it ends. The sheet's number changes only when Space brings up the next one. The seconds left are rounded up.
- Once a series is over, Space switches between the last drawing and the results, which take the paper's place.
- When a try has ended, while the next one waits for Space or is paused, or on the results, Enter saves all the tries that have ended in one file: each try's 21 rows and a line, in the order played, and then a summary. A saved series isn't saved again until another try has ended, and then it gets a new file. A paused try isn't in the file, and stays paused just as it was. Enter does nothing until a series' first try or a free round has ended, or while a try runs.
- While a later try waits, the help line offers Enter or says how the save went, even one from before that Space, in place of the words on how to play. So it does while a later try is paused, where it always says that Space resumes.
- Where the round is paused, or has ended and isn't saved (a failed save included), Q and N first ask, in place of the help line. In a window that's too small, the question takes the place of the notice about its size. Before the start, or once the drawing is saved, they act at once. In a series they ask just when some try has begun and isn't saved, even while the next sheet waits. A paused try is never saved, so there they always ask. In a running try they act as in a running round.
- Y or y goes ahead, and does nothing when there's no question. Any other key only takes the question away, even Q, N, Space, Enter, Alt-Y or Ctrl-Z. Pasted text isn't an answer.
- In a series, the help line leaves out N and Q if a long file name or reason leaves no room for them. In a later try's pause it then leaves out L, then the word "Paused", and last the end of the reason. The keys still work.
- A signal such as SIGTERM ends the game at once, as Ctrl-C does.
- If a drawing's file name is taken, it gets -2, -3 and so on. A round that's saved isn't saved again. A save that fails can be tried again, but only in the same folder. If a disk fails at the very end of a save, the game says "Not saved" though the file is there, and trying again makes a second copy.
- A running round is paused if the window becomes too small for it. Ctrl-Z stops its clock, and it runs on as soon as the game is back in the foreground.

# Notes

## Open questions
None.

## Rules that must always hold
1. A target counts when my pen crosses it, even between ticks, and it counts only once.
2. Each newly inked cell costs me exactly one drop. Going over old ink is free, and I never draw with ink that I don't have.
3. A new wet patch never appears on the path that the dots have shown me on this paper, and that I haven't steered away from, whatever I've done with L and Tab.
4. The preview tells the truth at either length. If I press nothing for that long, the pen goes exactly there, to every dot that it shows. The targets that count are just the green ones, and the patches that smear are just the red ones.
5. The pen never jumps and never leaves the paper, whatever I press.
6. The file that I save holds my drawing and my score, and saving never overwrites another file.
7. No key but Ctrl-C, or a Y that answers the question, loses a drawing that I've begun and that isn't in a file. That goes for this round or try and for every earlier try, whatever else I've saved.
8. Until it ends, a try plays exactly as the free round of its number does with the same keys and length of dots, and every rule about targets, ink, patches and the preview holds in it.
9. I move on to a harder sheet only by clearing this one in time, and my total counts each cleared sheet exactly once.
10. A target that replaces one that I've hit never appears on the dots, short or long.

## Other rules

### The pen and the paper
- A cell is one character of the 60 by 21 paper. The pen draws finer dots inside a cell, at no further cost.
- A looping drawing is a picture of loops, and not an animation.
- The pen's path is the dots that it draws, so grazing the corner of a target or a patch doesn't count.
- A weight has five notches, for swings of 5, 6, 7.5, 10 and 15 seconds.
- A swing that's left alone halves in 40 seconds. The pen is at rest once both swings are under a fortieth of their reach, and a push that leaves them so ends the round at once. Pushes that hold the pen on old ink can keep a free round going for ever.
- The round ends as the last drop is used, and that drop can still hit a target.
- The hint "Swing wider: push the way the pen is going" shows just when no target has a cell in the rectangle of cells that the two swings span at their present widths. It can show before the start and in a pause, but not once the round has ended.

### The preview, targets and patches
- Where the preview stops early, nothing beyond it is green or red. It allows for the drops that smears on the way would take. New targets and patches still keep off the dots' whole length.
- The game opens with short dots. The help line offers L only while a round runs or is paused, though it also works before the start.
- A wet patch appears about every 3 seconds, on blank or inked paper, and dries without a trace. A smear doesn't change the pen's course.
- Only a red patch shows `!`, where the dots cross it. Where they cross a patch that will have dried, they show as `·`, and the rest of it looks like any other patch, which fades only in its last two seconds.
- A course that a push or a slide has replaced keeps patches away until the end of the next tick. After that, a patch may appear there.
- After L shortens the dots, new patches keep off the pen's course up to the moment that the long ones had reached, even if it's steered meanwhile. New targets keep off only the short dots.

### Rounds and series
- N goes on to the next round number, or to the series numbered five higher. These numbers, and those of a series' rounds, wrap to 0 after 4,294,967,295.
- Tab keeps the number and the paper. It also works on a round or a series that N has just brought up.
- Each try starts on clean paper with 600 drops, no points and no streak, and waits for Space.
- A try is cleared at the very step that meets its goal, even with the last drop or on the last step. Its caption begins with the first that applies of "Cleared", "Out of ink", "The pen has stopped" and "Out of time".
- The score, the misses and the total take in a try as soon as it ends. The sheet's number changes only when Space brings up the next one. The seconds left are rounded up.
- Once a series is over, Space switches between the last drawing and the results, which take the paper's place.
- A running round is paused if the window becomes too small for it. Ctrl-Z stops its clock, and it runs on as soon as the game is back in the foreground.

### Saving and leaving
- A series' file has each ended try's 21 rows and a line, in the order played, and then a summary. A save after another try has ended makes a new file.
- If a disk fails at the very end of a save, the game says "Not saved" though the file is there, and trying again makes a second copy.
- While a later try waits or is paused, the help line offers Enter or says how the last save went, even one from before that Space. A failure is no longer shown once another try ends.
- In a series, the help line leaves out N and Q if a long file name or reason leaves no room for them. In a pause it then leaves out L, then the word "Paused", and last the end of the reason. Any other line that's too long is cut off at the screen's edge. The keys still work.
- Q and N ask just when they would lose a drawing, which includes a paused one and one whose save failed. The question takes the place of the help line, or in a window that's too small, of the notice about its size.
- Y or y goes ahead, and does nothing when there's no question. Even Q, N, Space, Enter, Alt-Y and Ctrl-Z only take the question away. Pasted text isn't an answer.
- A signal such as SIGTERM ends the game at once, as Ctrl-C does.

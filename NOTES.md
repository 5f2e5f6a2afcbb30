# Notes

## Open questions
- "A looping drawing" is read as a picture made of loops, and not as an animation.
- The spec doesn't say what happens if the pen stops before the ink runs out. Here that ends the round too, since a pen at rest would never use its ink.
- The spec doesn't say whether a smear uses ink. Here it does, at the same one drop for each newly inked cell.

## Rules that must always hold
1. A target counts when my pen crosses it, even between ticks, and it counts only once.
2. Each newly inked cell costs me exactly one drop. Going over old ink is free, and I never draw with ink that I don't have.
3. A new wet patch never appears on the path that the preview has shown me.
4. The preview tells the truth: if I press nothing, the pen goes exactly there.
5. The pen never jumps and never leaves the paper, whatever I press.
6. The file that I save holds my drawing and my score, and saving never overwrites another file.

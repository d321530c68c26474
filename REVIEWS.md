# Reviews

## 2027-01-08, at c4d85a4
**No bug was found.**

### What was tried
- The built program on a terminal: every single byte as a key, keypad and Caps Lock sequences, Alt
  keys, the mouse, a paste, four signals, and windows from 0 by 0 to 1,500 by 300, resized with the
  who's who open. Its pictures were looked at in full color and in none.
- 26 odd command lines, most of them values of `--until`.
- With `--until 17`, in real time: idling with the who's who open, the drift round from 17:00 to dawn,
  waking, and idling again.
- 80 random keys on each of 240 seeds, with random hours and window sizes. Nothing panicked, no later
  hour was written, and the ▲, the question, the choices and the scene up close stayed whole.
- Every scene of 150 scrolls with 256 colors, 16 and none. No outline was lost against the town.
- 150,000 days. The baker loses the key in all of them.

### For the owner to decide
Each of these keeps to NOTES.md, so none is counted as a bug.
1. **With `--until`, a visitor can often answer without tracing.** The choices are where things are
   at night, so the twin's last place on show may not be among them. With `--seed 1 --until 17`, n
   asks about the logger's teapot. The two teapots are last seen in the barrow and with the farmer,
   and the choices are cart, roofer, barrow and well, so only the barrow fits. Of the "Where did…"
   questions on 500 scrolls, that's so for 61% at 17, 51% at 18, 32% at 20 and 8% at 22. Should the
   choices be taken from the last scene on show?
2. **With `--until`, the kiosk often doesn't open on the baker's key.** That's half of 500 seeds at
   17, 42% at 18, 30% at 20 and 8% at 22. `--seed 0 --until 17` opens at 16:00 with "By night the
   farmer has a fan", though no night is on show. At 17, one scroll in eight has just one question.
   This bears on both open questions in NOTES.md.
3. **With `--until 17`, someone may appear only once,** since "at least two scenes" counts those that
   are rolled up. With `--seed 1826` it's the sweep. It happens on about 1 day in 1,700.
4. **q, Q and Ctrl-C take the kiosk off the screen for anyone,** and the last line offers "q quit" to
   visitors. README.md warns of it. Should that line keep offering it?

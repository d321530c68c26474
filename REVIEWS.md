# Reviews

## 2027-01-08, at c4d85a4
**No bug was found.**

### What was tried
- The built program on a terminal: every single byte as a key, keypad and Caps Lock sequences, Alt
  keys, the mouse, a paste, four signals, and windows from 0 by 0 to 1,500 by 300, resized with the
  who's who open. Its pictures were looked at in full color and in none.
- 26 odd command lines, most of them values of `--until`.
- With `--until 17`, in real time: idling with the who's who open, the drift round from 17:00 to dawn,
  waking, and idling again.
- 80 random keys on each of 240 seeds, with random hours and window sizes. Nothing panicked, no later
  hour was written, and the ▲, the question, the choices and the scene up close stayed whole.
- Every scene of 150 scrolls with 256 colors, 16 and none. No outline was lost against the town.
- 150,000 days. The baker loses the key in all of them.

### For the owner to decide
Each of these keeps to NOTES.md, so none is counted as a bug.
1. **With `--until`, a visitor can often answer without tracing.** The choices are where things are
   at night, so the twin's last place on show may not be among them. With `--seed 1 --until 17`, n
   asks about the logger's teapot. The two teapots are last seen in the barrow and with the farmer,
   and the choices are cart, roofer, barrow and well, so only the barrow fits. Of the "Where did…"
   questions on 500 scrolls, that's so for 61% at 17, 51% at 18, 32% at 20 and 8% at 22. Should the
   choices be taken from the last scene on show?
2. **With `--until`, the kiosk often doesn't open on the baker's key.** That's half of 500 seeds at
   17, 42% at 18, 30% at 20 and 8% at 22. `--seed 0 --until 17` opens at 16:00 with "By night the
   farmer has a fan", though no night is on show. At 17, one scroll in eight has just one question.
   This bears on both open questions in NOTES.md.
3. **With `--until 17`, someone may appear only once,** since "at least two scenes" counts those that
   are rolled up. With `--seed 1826` it's the sweep. It happens on about 1 day in 1,700.
4. **q, Q and Ctrl-C take the kiosk off the screen for anyone,** and the last line offers "q quit" to
   visitors. README.md warns of it. Should that line keep offering it?

## 2027-01-08, at 7376456
**No bug was found.** This second review looked where the first didn't, always in the built program.

### What was tried
- 600 scrolls, the first three of each of 200 seeds, some of them negative or huge, at every hour of
  `--until` and without it. A script rebuilt each day from its captions alone, walked and marked all
  3,457 trails, and tried every choice. The questions' words, opening scenes and answers all agreed
  with it, as did the counts in the who's who.
- The build from before `--until` (4c05a6b) beside this one, with the same random keys on 60 seeds,
  in six window sizes and four color modes. 720 screens matched cell for cell, apart from the line
  that the ticket reworded.
- The ticket's cases 1, 2, 4, 5 and 7, and End in case 8.
- The ribbon's ▲ at all 72 scenes in each color mode, and portraits and handovers in three of them.
- 256 sequences for special keys, mostly from ten kinds of terminal. None was read as a stray letter
  or answer.
- Ctrl-Z with `fg`, `bg`, a resize in between, and no shell to go back to. A hangup, a terminal that
  stops reading for ten seconds, and pipes for input and output.
- n and the arrows held down in windows of up to 480 by 135, after which the screen came to rest
  within 0.6 s. Over 2,500 questions and 80,000 other keys, memory stayed at about 8 MB.
- Eleven ways of leaving the kiosk for two minutes, in real time, including in a window that's too
  small.

### For the owner to decide
Both are small, and an owner could fairly want either, so neither is counted as a bug.
1. **Some keys that change nothing still count as use.** With `--seed 1`, press 1, which is right, and
   a minute later 2. Nothing changes, but the kiosk isn't drifting two minutes after the 1. So it is
   with Space up close once the question is answered, ← at dawn and ↓ from furthest away. NOTES.md
   says that "a key that does nothing" doesn't count, where the ticket says "a key with no job".
   Should NOTES.md take the ticket's words?
2. **After the right answer, b goes to the trail's last handover, marked or not.** With `--seed 1`,
   1 and then b go forward from 5:00 to 15:30. README.md says that b goes "back to the last handover
   that you marked". Should it mention this?

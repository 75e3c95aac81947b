# Reviews

Bugs 1, 2, 4 and 5 have since been fixed, and one late frame no longer gets a recording refused. Their inputs are now tests. Bug 6, and bug 2 beside an effect, are now a limit in README.md. The other findings stand.

## 2027-01-09, at 741d044
Three bugs, all in which cues come back. I saw no panic, no failed check and no lost frame.

**Tried,** through the C++ wrapper and the cue sheet, against a model console of my own:
- 250,000 drawn recordings with noise, lost and late frames, silences, pairs, selectors, ticks, extreme settings, and clocks up to the latest time.
- Known answers for cues, delays, takeovers and chases, with pairs, a quiet console and a tick. Chases were also nested, run twice, cut off by the recording, and 300 channels wide. By themselves, they kept to README.md but for bug 3 and rare slips, mostly an added delay of a millisecond or two.
- Speed, on 80 minutes of one channel and 4 minutes of 512, with curves, effects and noise. Time grew about in step with the input.

In the inputs below, frames are 25 ms apart from 0 and have their true times, levels are rounded to the nearest, and settings are the usual ones. Channels count from 1. A running light opens with its last channel at full, and its first beat brings up its first channel.

### Bug 1: A slow chase is lost if a fast one runs beside it
- **Input:** Frames to 128 s, with no arguments. A running light on channels 1 to 3 has 12 beats, 10 s apart from 2.1 s, and each fades in 10 s. Another on channels 4 to 7 has 335 beats, 370 ms apart from 1 s, and snaps.
- **Right answer:** Two chases and no cues, with each beat right to within a frame (NOTES.md's rule 6, and README.md's "Chases"). Both are within the limits: the loops take 30 s and 1.48 s, and don't keep in step. Channels 1 to 3 by themselves give one chase of 12 beats.
- **Got:** The fast chase, and 12 cues in place of the slow one. It also happens with 3 s steps and fades from 2.819 s, beside 93 beats of 430 ms, in frames to 44 s.
- **How often:** Of 924 drawn lights with steps of 10 to 30 s, beside one of 230 to 470 ms, 83 were split or lost beats to cues, where README.md says 1 in 20,000. Another 765 had a beat more than a frame out.

### Bug 2: A slow cue that's played during a chase is moved to its beats, and may get a delay that it never had
- **Input:** Frames to 43 s, with no arguments. A running light on channels 1 to 4 has 160 beats, 250 ms apart from 1 s, and each fades in 200 ms. Channels 5 and 6 open at 0 and 128. At 5.877 s, one cue with no delay takes 5 to 100 in 30 s, and 6 to 0 in 20 s.
- **Right answer:** A cue within a frame of 5.877 s, with `up 30s, down 20s: 5@100 6@0` (NOTES.md's rule 5, and README.md's "Cues"). No limit there is about other channels' chases. Channels 5 and 6 by themselves give that cue at 5.875 s.
- **Got:** `Cue 1 at 5.75s`, with `fade 20s: 6@0` and `delay 0.25s, fade 30s: 5@100`. Each is five frames out.
- **A pair too:** Frames to 20 s, with `5+6`. The light has 40 beats, 400 ms apart from 1 s, and snaps. At 4.5 s the pair goes from 20000 to 20050 in 8 s. It comes back at 4.576 s, and at 4.498 s without the light (rule 9).
- **How often:** Of 6,113 drawn cues of 3 to 30 s and 50 levels or more, a third began more than a frame out. Only 2 got a delay.

### Bug 3: A chase with short fades breaks up if its step isn't a whole number of milliseconds
- **Input:** Frames to 22 s, with no arguments. A running light on channels 1 to 4 has 40 beats from 1 s, at 127 a minute (472.44 ms), and each fades in 50 ms.
- **Right answer:** One chase of 40 beats. README.md promises that for fades of two frames or more, in frames with their true times, "wherever the frames fall". At 120 a minute it is one.
- **Got:** A chase of 17 beats, and 23 cues. At 126 and 130 a minute it's split too. I saw it only with fades of up to 61 ms.
- A `tolerance` of 3 gives the one chase. I found no fade time that keeps a tolerance of 2 on all 40 beats, if they're on whole milliseconds, so it may be the promise that has to give.

### For the owner to decide
README.md or NOTES.md names each of these gaps. I tried them, and they could hurt. The first three are an hour of frames, with a 3 s fade at 3,590 s.
- **Late frames can make the tick worse than none, with no warning.** Every 10 s, one frame is 13 ms late and the next 6 ms. With `tick=25` the cue comes back 9 s late, and with no tick it's right.
- **A tick that's a little out stretches the show, with no warning.** `tick=25.4` puts the cue 57 s late, and makes it 3.05 s long.
- **One frame can get the whole hour refused.** It only has to be 13 ms late during the fade, with `tick=25`. This is the open question in NOTES.md.
- **A small effect on a pair vanishes.** A sine of 250 values either way, every 5 s for a minute, gives no cue at all.
- **A hold of under half a second isn't exact.** A fader at 100 that's held at 102 for 400 ms gives no cue.
- **A pair whose console repeats its frames comes back as snaps.** If it's worked out every 100 ms and sent every 25 ms, one move from 0 to 60000 in 50 s is 500 cues.
- **Stopping the recording in a crossfade can invent a snap and an interruption,** at the last frame. That happened in 73 of 14,403 drawn running lights that the recording cut off.

## 2027-01-09, at b323dc1
A second look at the same code, so the bugs above still stand. Three more, again in which cues come back. I saw no panic and no failed check.

**Tried,** through the C++ wrapper and the cue sheet, against a model console of my own:
- Running lights that are changed while they run, and cues and chases beside an effect. The bugs are there. A pause, double or half speed, a new speed and back, and half the level were all right.
- Bounces, builds, wipes, loops of 64 steps, wheels alone and moving lights were right. So were a chase that takes over a cue, and cues and takeovers on up to 200 channels, but for one target in 3,000 of the widest.
- One setting at a time, frames from 1 to 100 ms apart, and a clock that counts from 1970. Up to 1 cue in 400 got a short delay that it never had. A `tolerance` of 0 breaks up some crossfades.
- Speed, with up to 2,048 channels, hundreds of chases at once, and three hours of one chase. Nothing took over 3 s.
- Four threads on one recording and one player, under AddressSanitizer, with numbers out of range and a show edited in place. The cue sheet with CRLF, tabs, a capture twice over, its own output and a full disk. All were right, or refused.

The inputs are written as in the review above.

### Bug 4: A running light that's reversed comes back as three chases, and none is the light
- **Input:** Frames to 34 s, with no arguments. A running light on channels 1 to 4 has 32 beats, 500 ms apart from 1 s, and snaps. From 17 s it runs the other way for 32 more, on the same beat: 3, 2, 1, 4.
- **Right answer:** Two chases, each with all four channels, as in `1@255 4@0` (NOTES.md's rule 6, and README.md's "Chases"). Each runs steadily for eight loops, and by itself comes back so. They do together too, if the second begins 200 ms late.
- **Got:** Channels 2 and 4 as one chase of 64 beats, and channels 1 and 3 as two of 32. Each step has one channel, so no look that was written is there to edit.
- **How often:** All of 2,000 drawn reversals, on 3 to 8 channels, with snaps or fades. Changing the order to 1, 3, 2, 4 does it too.

### Bug 5: Changing a chase's fade time a little turns half of it, or all of it, into cues
- **Input:** Frames to 43 s, with no arguments. A running light on channels 1 to 4 has 80 beats, 500 ms apart from 1 s. The first 40 fade in 200 ms, and the rest in 300 ms.
- **Right answer:** Two chases of 40 beats, and no cues (rule 6). Each half runs steadily for ten loops with every beat matching its step, and by itself is one chase. With 310 ms in place of 300, both come back.
- **Got:** The first chase, and 40 cues.
- **All of it:** Frames to 30 s. The beats are 300 ms apart from 1.255 s, and 41 snap and then 46 fade in 100 ms. That gives 87 cues and no chase.
- **How often:** Of 2,000 drawn changes of 100 ms, with eight loops or more on each side, 1,380 lost one chase and the other 620 lost both.

### Bug 6: An effect on another channel can put a cue's fade and its color wheel in different cues
- **Input:** Frames to 8 s, with `2`. Channels 1 and 2 open at 0. At 4.38 s, one cue takes 1 to 255 in 2 s, and snaps the selector 2 to 64. Channel 3 is 128 + 100 sin(2πt / 5 s) throughout.
- **Right answer:** Channels 1 and 2 in one cue, with no delay between them (rule 5, and README.md's "Cues"). README.md says that the sine comes back as many cues, but not that it harms others. Without channel 3, the answer is that one cue at 4.38 s.
- **Got:** `delay 0.451s, fade 2s: 1@255` in cue 7 at 3.929 s, and `snap: 2@64` in cue 8 at 4.399 s. Each time is within a frame, but they're now on different presses of Go.
- **How often:** 83 of 10,000 drawn cues like it. It split 38 of 6,000 cues of three faders too.

### Bugs 1 and 2 are wider than their inputs
- Bug 1 happens at ordinary speeds if three lights run at once. In frames to 60 s, each has four channels and fades for its whole step: 50 beats of 1,130 ms from 1.02 s, 180 of 310 ms from 1.993 s, and 92 of 610 ms from 1.421 s. The first loses nine beats to cues, though it's whole beside either other. Of 3,000 drawn sets of three to six lights, 16 had one that was split or lost beats.
- Bug 2 needs no chase. Beside a sine, a moving light's circle or a flicker, about 1 drawn cue in 10 began more than a frame out.

### For the owner to decide
- **A recorder that gets each frame twice can lose a chase, with no warning.** A light that snaps, with 40 beats 410 ms apart, is 40 cues if each frame is repeated 1 ms later. NOTES.md says that beats are judged by the usual time from a change to the next frame, which is then 1 ms. `tick=25` mends it.
- **A capture that's cut off in its last number gives a cue that was never played.** If the last `255` is cut to `25`, with no newline, the cue sheet prints a snap to 25. No page names this one, but a last line without a newline may fairly be wanted.

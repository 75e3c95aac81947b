# Reviews

## 2027-01-09, at 741d044
Three bugs, all in which cues come back. I saw no panic, no failed check and no lost frame.

**Tried,** through the C++ wrapper and the cue sheet, against a model console of my own:
- 250,000 drawn recordings with noise, lost and late frames, silences, pairs, selectors, ticks, extreme settings, and clocks up to the latest time.
- Known answers for cues, delays, takeovers and chases, with pairs, a quiet console and a tick. Chases were also nested, run twice, cut off by the recording, and 300 channels wide. By themselves, they kept to README.md but for bug 3 and rare slips, mostly an added delay of a millisecond or two.
- Speed, on 80 minutes of one channel and 4 minutes of 512, with curves, effects and noise. Time grew about in step with the input.

In the inputs below, frames are 25 ms apart from 0 and have their true times, levels are rounded to the nearest, and settings are the usual ones. Channels count from 1. A running light opens with its last channel at full, and its first beat brings up its first channel.

### Bug 1: A slow chase is lost if a fast one runs beside it
- **Input:** Frames to 128 s, with no arguments. A running light on channels 1 to 3 has 12 beats, 10 s apart from 2.1 s, and each fades in 10 s. Another on channels 4 to 7 has 335 beats, 370 ms apart from 1 s, and snaps.
- **Right answer:** Two chases and no cues, with each beat right to within a frame (NOTES.md's rule 6, and README.md's "Chases"). Both are within the limits: the loops take 30 s and 1.48 s, and don't keep in step. Channels 1 to 3 by themselves give one chase of 12 beats.
- **Got:** The fast chase, and 12 cues in place of the slow one. It also happens with 3 s steps and fades from 2.819 s, beside 93 beats of 430 ms, in frames to 44 s.
- **How often:** Of 924 drawn lights with steps of 10 to 30 s, beside one of 230 to 470 ms, 83 were split or lost beats to cues, where README.md says 1 in 20,000. Another 765 had a beat more than a frame out.

### Bug 2: A slow cue that's played during a chase is moved to its beats, and may get a delay that it never had
- **Input:** Frames to 43 s, with no arguments. A running light on channels 1 to 4 has 160 beats, 250 ms apart from 1 s, and each fades in 200 ms. Channels 5 and 6 open at 0 and 128. At 5.877 s, one cue with no delay takes 5 to 100 in 30 s, and 6 to 0 in 20 s.
- **Right answer:** A cue within a frame of 5.877 s, with `up 30s, down 20s: 5@100 6@0` (NOTES.md's rule 5, and README.md's "Cues"). No limit there is about other channels' chases. Channels 5 and 6 by themselves give that cue at 5.875 s.
- **Got:** `Cue 1 at 5.75s`, with `fade 20s: 6@0` and `delay 0.25s, fade 30s: 5@100`. Each is five frames out.
- **A pair too:** Frames to 20 s, with `5+6`. The light has 40 beats, 400 ms apart from 1 s, and snaps. At 4.5 s the pair goes from 20000 to 20050 in 8 s. It comes back at 4.576 s, and at 4.498 s without the light (rule 9).
- **How often:** Of 6,113 drawn cues of 3 to 30 s and 50 levels or more, a third began more than a frame out. Only 2 got a delay.

### Bug 3: A chase with short fades breaks up if its step isn't a whole number of milliseconds
- **Input:** Frames to 22 s, with no arguments. A running light on channels 1 to 4 has 40 beats from 1 s, at 127 a minute (472.44 ms), and each fades in 50 ms.
- **Right answer:** One chase of 40 beats. README.md promises that for fades of two frames or more, in frames with their true times, "wherever the frames fall". At 120 a minute it is one.
- **Got:** A chase of 17 beats, and 23 cues. At 126 and 130 a minute it's split too. I saw it only with fades of up to 61 ms.
- A `tolerance` of 3 gives the one chase. I found no fade time that keeps a tolerance of 2 on all 40 beats, if they're on whole milliseconds, so it may be the promise that has to give.

### For the owner to decide
README.md or NOTES.md names each of these gaps. I tried them, and they could hurt. The first three are an hour of frames, with a 3 s fade at 3,590 s.
- **Late frames can make the tick worse than none, with no warning.** Every 10 s, one frame is 13 ms late and the next 6 ms. With `tick=25` the cue comes back 9 s late, and with no tick it's right.
- **A tick that's a little out stretches the show, with no warning.** `tick=25.4` puts the cue 57 s late, and makes it 3.05 s long.
- **One frame can get the whole hour refused.** It only has to be 13 ms late during the fade, with `tick=25`. This is the open question in NOTES.md.
- **A small effect on a pair vanishes.** A sine of 250 values either way, every 5 s for a minute, gives no cue at all.
- **A hold of under half a second isn't exact.** A fader at 100 that's held at 102 for 400 ms gives no cue.
- **A pair whose console repeats its frames comes back as snaps.** If it's worked out every 100 ms and sent every 25 ms, one move from 0 to 60000 in 50 s is 500 cues.
- **Stopping the recording in a crossfade can invent a snap and an interruption,** at the last frame. That happened in 73 of 14,403 drawn running lights that the recording cut off.

# Notes

## Open questions
- **Is a light that's reversed at exactly the same counts, six times or more, one chase or several?** Its frames are those of one written chase that goes forward and back for three loops. Rule 6 wins over rule 12, so it stays one long chase with the looks that were written, as it was before. Any other counts give a chase for each side.

## Rules that must always hold
1. Replaying the cues gives every level that I recorded, within the tolerance that I chose.
2. A level that was held steady comes back exactly, and a position in all 16 bits.
3. My color wheel is never given a fade, and never shows a slot that it wasn't on.
4. No frame that the recorder accepted is lost or changed, and a frame that it refuses changes nothing.
5. Channels that faded together come back in one cue, with the times that I gave them.
6. A chase that I ran steadily, within the limits in README.md, comes back as one chase with the looks that I wrote, whatever its pattern, wherever the frames happen to fall, and even if the console goes quiet between its steps.
7. When a cue takes over a running fade, within the limits in README.md, I get both cues as I wrote them, and I'm told of the interruption.
8. A pair of channels that I marked fades as one value, so no replay jumps when its fine byte rolls over. All of these rules hold for it, with 256 of its values to a level.
9. A pair's move of 20 values or more, from rest to rest, is one fade with the start and time that I gave it. Only a very fast one may break up, if its frames are stamped to a whole millisecond, since the tolerance comes first.
10. If I give the console's tick, all of these rules go by the corrected times. If every frame is late by less than half a tick, the show doesn't depend on how late, except that the first frame's lateness shifts all of it.
11. Frames that were moved apart are all replayed within the tolerance, at the corrected times that I'm given.
12. A running light whose order or fade time I change, within the limits in README.md, comes back with the looks that I wrote.
13. A chase doesn't move or break up a cue or another chase on other channels, within the limits in README.md.

## Other rules
- A frame's level is held steady if the channel shows no other level within the caller's `settle` time, before or after it. At the usual settings, that takes a hold of over half a second. The very edges of a hold only have to be within the tolerance.
- A frame has one byte for each channel, as in DMX. Two channels are only one value if they were marked as a pair, which is steady while neither byte changes.
- Where these rules go by the time to move by one level, or by steps of one level, a pair goes by one of its values. So does the jump that's a snap, which is 10 values.
- A pair rests if it shows one value for three frames, and that isn't a step of a slow fade. A straight move between rests is kept if it's 20 values or more, or if both are steady. One of under 20 levels is replayed more closely than the tolerance, in proportion to its height.
- Two positions that were both steady are different looks of a chase, even if they're within the tolerance of each other.
- The player refuses a fine channel wherever a show names it, even in an interruption or in a step that no beat plays. It refuses a level that's too high for its channel in such a step too.
- Frames have the console's own times. They needn't come at a fixed rate. In the limits, "a frame" is then the longest gap, leaving out a quiet console's silences. Rests and beats are judged by the usual time from a change to the next frame.
- A tick is wrong by the length from the first corrected time to the last, in whole milliseconds. One that's out of range or wrong is refused as that, whatever else is amiss, and its corrected times are refused too.
- Frames on one tick that are all alike have one corrected time, and are one frame in the show. If any of them differs, on any channel, they're all moved apart, the repeats too. Corrected times are given even if different frames still share one, so that I can find them.
- A tick is refused if it would put a corrected time after the latest that a frame may have. A recording with no frames has no corrected times, and that's no error.
- The cue sheet's tick has digits on both sides of any point, and no sign.
- On a quiet console, levels are taken to have lasted until a frame before the next change. That frame is the longest gap seen among a change and its first two repeats, so one lost repeat widens it for the whole recording. Long gaps are lost frames, and not silences, if unchanged levels mostly keep coming at the full rate.
- Frames only fix a time to a frame or two. A short delay on a gentle fade looks just like a console that rounds differently, and is dropped to keep the cue together.
- Between two frames, a selector was on either frame's slot. Before the first frame it's on the first one's, and after the last on the last one's.
- The first frame is the show's opening look, and no cue comes before it. A fade that the recording's start or end cuts off covers just the part that was recorded.
- A fade's time is rounded to 1, 0.5, 0.1 or 0.05 s if the frames suit that about as well. A step of a chase takes the time that suits the most passes, and a slow one between full and out, or a pair's slow trim, is only rounded as far as keeps it within a frame of any time that they allow.
- A cue doesn't take its start or its time from a chase, nor a chase from a cue or another chase. So a cue that's played on a beat may come back up to a frame from it, and a cue of only snaps is at the frame that shows it. Beats that come back as cues are like any other cue.
- A fade takes the time of a steeper one near it if the tolerance allows that, unless its own frames show that time to be more than about a frame out. One that finished isn't shortened to the length of one that was cut.
- A cue or a step names a channel once at most. Fades that begin together but take other times are further parts of it, and its snaps are a part of their own.
- A fade counts as interrupted if the next one on its channel begins before it's seen to rest, which takes about two frames more than the two fades take, on average, to move by one level. It doesn't count if both fades are in the same chase, or if it had 3 levels or fewer to go and some channel of its part came to rest or reached full or out at that moment. A tolerance above 2 allows one more than itself.
- A cue that takes every channel just as they arrive is reported as an interruption, if none is at full or out.
- A jump of 10 levels or more from a running fade to a held level, wholly between two frames, is a snap. If it first shows in the frame where the fade would have arrived, it's taken to have followed on.
- An interruption is between two different cues or chases of the show, and both hold each of its channels.
- An interrupted fade takes the time of the channels in its cue that did finish, and a target that gives its frames exactly. If several do, that's full or out if it's among them, and otherwise the middle one. If none does, it takes the target that its slope points to, or full or out if that's close. If no channel finished, it ends at the level that it had reached.
- A fade that takes over begins with the channels of its cue that began from rest. Either cue may be moved by up to a frame, if a steady level calls for that.
- A channel that turns around between two frames is taken to have reached full or out, if the frames suit that. In a chase, so is one that's then snapped.
- Two steps of one level, with a steady level between them, are only one fade if another channel's fade began with it.
- A channel that snaps from level to level in a loop, with 200 ms or more on each, keeps every one of those levels, even if they're within the tolerance of each other.
- Step times that are all within about a frame of their average may be evened out. In a short chase, that can leave a step a little over a frame out.
- A chase has at least three whole loops at a steady rate, and at most 128 fades for one channel in a loop. Any other repetition stays as cues, and so does a beat that can't be made to match its step within the tolerance, which splits the chase there.
- If a chase is one beat short of three loops, a cue at the time of the beat before counts as that beat, so long as the stage already had all that its step does.
- An odd beat splits the chase on all of its channels if its fades came on time, and its channels have three whole loops on one side of it. Otherwise, as when a channel skips a beat or differs twice within a loop, that channel leaves the chase and the others go on without it.
- README.md's rule doesn't join lights that wouldn't have three whole loops together, or that go around at different rates and have a beat that meets the other's on only some loops.
- Channels that keep in step, and begin and end within about a loop of each other, are one chase with uneven steps even if that rule doesn't join them. But a running light isn't joined like that to another, or to channels that go around at another rate. Nor is a running light or a faster channel joined like that if it would make a step of under 200 ms.
- A chase is split where its speed changes, if each side has three loops and their loop times differ by more than a frame and more than 2%. The change also has to put some beat over four frames from where the average speed would.
- A running light is split on all of its channels where its order or its fade time changes, if some channel shows six loops on each side. A fade time has to change by more than two frames, and by more than 50 ms. Other channels that have its loop and share its beats may be split with it, even another running light's.
- A light that's only held up for a few frames isn't split.

# Notes

## Open questions
- **When is a level "held steady"?** SPEC.md doesn't say. Here a frame's level is steady if the channel shows no other level within the caller's `settle` time, before or after it. The very edges of a hold only have to be within the tolerance, because a fade has begun a little before its first step shows, and consoles round that step differently.
- **How wide is a level?** One byte, as in DMX. The fine byte of a 16-bit pair is just another channel, and is best marked as a selector.
- **Do frames come at a fixed rate?** That isn't assumed. Each has its own time in milliseconds, so dropped and late frames don't bend a fade.
- **Is "every 23 to 33 ms" one rate, or may it vary?** Either is allowed, if each frame has its true time. A frame is then the longest gap.
- **How exact are "the times that I gave them" in rule 5?** Frames only fix a time to a frame or two, and a short delay on a gentle fade looks just like a console that rounds differently. Such a delay is dropped, to keep the cue together. README.md gives the limits.
- **Which slot was a selector on between two frames?** Either frame's. Before the first frame it's on the first one's, and after the last on the last one's.

## Rules that must always hold
1. Replaying the cues gives every level that I recorded, within the tolerance that I chose.
2. A level that was held steady comes back exactly.
3. My color wheel is never given a fade, and never shows a slot that it wasn't on.
4. No frame that the recorder accepted is lost or changed, and a frame that it refuses changes nothing.
5. Channels that faded together come back in one cue, with the times that I gave them.
6. A running light that I ran steadily, within the limits in README.md, comes back as one chase, wherever the frames happen to fall.

## Other rules
- The first frame is the show's opening look, and no cue comes before it. A fade that the recording's start or end cuts off covers just the part that was recorded.
- A fade's time is rounded to 1, 0.5, 0.1 or 0.05 s if the frames suit that about as well. A step of a chase takes the time that suits the most passes, and a slow one between full and out is only rounded as far as keeps it within a frame of any time that they allow.
- A fade takes the time of a steeper one near it if the tolerance allows that, unless its own frames show that time to be more than about a frame out.
- A cue or a step names a channel once at most. Fades that begin together but take other times are further parts of it, and its snaps are a part of their own.
- A fade counts as interrupted if the next one on its channel begins before it's seen to rest, which takes about two frames. It doesn't count if other channels of its part came to rest at that moment, or if both fades are in the same chase.
- An interruption is between two different cues or chases of the show, and both hold each of its channels.
- An interrupted fade takes the time of the channels in its cue that did finish, and the target that its slope points to. If none finished, it ends at the level that it had reached. An estimated target that's close to full or out becomes that.
- A channel that turns around between two frames is taken to have reached full or out, if the frames suit that.
- Two steps of one level, with a steady level between them, are only one fade if another channel's fade began with it.
- A chase has at least three whole loops at a steady rate, and at most 128 fades for one channel in a loop. Any other repetition stays as cues, and so does a beat that can't be made to match its step within the tolerance, which splits the chase there.
- An odd beat splits the chase on all of its channels if its fades came on time, and its channels have three whole loops on one side of it. Otherwise, as when a channel skips a beat or differs twice within a loop, that channel leaves the chase and the others go on without it.

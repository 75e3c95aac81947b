# Notes

## Open questions
- **Will your recorder stamp frames as they arrive?** It's assumed that they have the console's own times. If they're up to 2 ms late, about one running light in five comes back in pieces. A `tolerance` of 10 mends that, so the alternative is to make it the usual one, and have looser fades.
- **How short a hold is "held steady"?** At the usual `settle`, it's anything over half a second. So a snap to 100 that's nudged to 102 after 0.4 s comes back as one move to 102. A shorter `settle` would keep the 100, but makes slow fades likelier to come back in pieces.
- **Are two running lights one chase if they share a loop time and a beat?** The frames are the same either way, and they're taken as one. If one runs a little longer, its extra beats are cues.
- **Is it an interruption if a cue takes every channel just as they arrive, and none is at full or out?** The frames are the same whether it came early or followed on. It's reported.
- **Which target is given if the frames suit several that are more than 3 levels apart?** Full or out if that's among them, and otherwise the middle one. It can happen if a fade is cut in its first few frames, and the answer may then miss rule 7.
- **Is a snap an interruption if it first shows in the frame where the fade would have arrived?** The frames are the same whether it came a few levels early or followed on. It's taken to have followed on.
- **How far do the other channels in rule 7's limits have to move?** The ticket didn't say. It's taken as 20 levels, as for any cue. Three or more nearly always do, but one or two can't show a time.

## Rules that must always hold
1. Replaying the cues gives every level that I recorded, within the tolerance that I chose.
2. A level that was held steady comes back exactly.
3. My color wheel is never given a fade, and never shows a slot that it wasn't on.
4. No frame that the recorder accepted is lost or changed, and a frame that it refuses changes nothing.
5. Channels that faded together come back in one cue, with the times that I gave them.
6. A running light that I ran steadily, within the limits in README.md, comes back as one chase, wherever the frames happen to fall.
7. When a cue takes over a running fade, within the limits in README.md, I get both cues as I wrote them, and I'm told of the interruption.

## Other rules
- A frame's level is held steady if the channel shows no other level within the caller's `settle` time, before or after it. The very edges of a hold only have to be within the tolerance.
- A level is one byte, as in DMX. The fine byte of a 16-bit pair is just another channel, and is best marked as a selector.
- Frames needn't come at a fixed rate, if each has its true time. In the limits, "a frame" is then the longest gap. Rests and beats are judged by the usual gap while levels are changing, so idle time makes no difference.
- Frames only fix a time to a frame or two. A short delay on a gentle fade looks just like a console that rounds differently, and is dropped to keep the cue together.
- Between two frames, a selector was on either frame's slot. Before the first frame it's on the first one's, and after the last on the last one's.
- The first frame is the show's opening look, and no cue comes before it. A fade that the recording's start or end cuts off covers just the part that was recorded.
- A fade's time is rounded to 1, 0.5, 0.1 or 0.05 s if the frames suit that about as well. A step of a chase takes the time that suits the most passes, and a slow one between full and out is only rounded as far as keeps it within a frame of any time that they allow.
- A fade takes the time of a steeper one near it if the tolerance allows that, unless its own frames show that time to be more than about a frame out. One that finished isn't shortened to the length of one that was cut.
- A cue or a step names a channel once at most. Fades that begin together but take other times are further parts of it, and its snaps are a part of their own.
- A fade counts as interrupted if the next one on its channel begins before it's seen to rest, which takes about two frames more than the two fades take, on average, to move by one level. It doesn't count if both fades are in the same chase, or if it had 3 levels or fewer to go and some channel of its part came to rest or reached full or out at that moment. A tolerance above 2 allows one more than itself.
- A jump of 10 levels or more from a running fade to a held level, wholly between two frames, is a snap.
- An interruption is between two different cues or chases of the show, and both hold each of its channels.
- An interrupted fade takes the time of the channels in its cue that did finish, and a target that gives its frames exactly. If none does, it takes the target that its slope points to, or full or out if that's close. If no channel finished, it ends at the level that it had reached.
- A fade that takes over begins with the channels of its cue that began from rest. Either cue may be moved by up to a frame, if a steady level calls for that.
- A channel that turns around between two frames is taken to have reached full or out, if the frames suit that.
- Two steps of one level, with a steady level between them, are only one fade if another channel's fade began with it.
- A chase has at least three whole loops at a steady rate, and at most 128 fades for one channel in a loop. Any other repetition stays as cues, and so does a beat that can't be made to match its step within the tolerance, which splits the chase there.
- An odd beat splits the chase on all of its channels if its fades came on time, and its channels have three whole loops on one side of it. Otherwise, as when a channel skips a beat or differs twice within a loop, that channel leaves the chase and the others go on without it.
- Channels that repeat in step, and begin and end within about a loop of each other, are one chase. But a running light is never joined to channels that go around at another rate, or to another running light unless they share a beat.
- A chase is split where its speed changes, if each side has three loops and their loop times differ by more than a frame and more than 2%. The change also has to put some beat over four frames from where the average speed would.

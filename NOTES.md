# Notes

## Open questions
- **When is a level "held steady"?** SPEC.md doesn't say. Here a frame's level is steady if the channel shows no other level within the caller's `settle` time, before or after it. The very edges of a hold only have to be within the tolerance, because a fade has begun a little before its first step shows, and consoles round that step differently.
- **How wide is a level?** One byte, as in DMX. The fine byte of a 16-bit pair is just another channel, and is best marked as a selector.
- **Do frames come at a fixed rate?** That isn't assumed. Each has its own time in milliseconds, so dropped and late frames don't bend a fade.

## Rules that must always hold
1. Replaying the cues gives every level that I recorded, within the tolerance that I chose.
2. A level that was held steady comes back exactly.
3. My color wheel is never given a fade, and never shows a slot that it wasn't on.
4. No frame that the recorder accepted is lost or changed, and a frame that it refuses changes nothing.
5. Channels that faded together come back in one cue, with the times that I gave them.

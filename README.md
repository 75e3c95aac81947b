# recue
Turns a recorded stream of stage light levels back into editable cues. It's a library for C++ programs. You capture the console's output and push its frames. It finds which channels faded together, their delays and their rising and falling times, where one fade interrupted another, and which looks loop as a chase. Capture and export stay with you.

## Try it
```sh
stet release recue.stet --lib c -o dist/c
cc -O2 -c dist/c/recue_rt.c -o dist/recue_rt.o
cc -O2 -c dist/c/recue_try.c -o dist/recue_try.o
c++ -std=c++17 -O2 -Idist/c hosts/cpp/cue_sheet.cpp \
  dist/recue_rt.o dist/recue_try.o dist/c/librecue.a -pthread -o dist/cue_sheet
dist/cue_sheet 4 < hosts/cpp/sample.txt
```
Each line of the sample is a time in milliseconds and seven levels. The `4` marks channel 4 as a selector, such as a color wheel. An argument such as `5+6` would mark a [16-bit pair](#moving-lights), and `tick=25` would give [the console's tick](#the-consoles-tick). This prints:
```text
Opening: 0 0 180 0 0 0 0
Cue 1 at 1s
  up 3s, down 5s: 1@255 2@200 3@0
  snap: 4@64
  delay 0.5s, fade 1s: 5@128
Cue 2 at 2.501s
  fade 2s: 2@30
Chase 1 at 7s, for 8 steps
  Step of 0.4s
    fade 0.2s: 6@255 7@0
  Step of 0.4s
    fade 0.2s: 6@0 7@255
At 2.501s, cue 2 interrupts cue 1 on: 2
```

## Call it
Include [hosts/cpp/recue.hpp](hosts/cpp/recue.hpp), and link as above. The library numbers channels from 0, and throws `recue::Error` when a call fails.
```cpp
#include <cstdio>
#include "recue.hpp"

int main() {
  recue::Recording recording({recue::fader, recue::selector});
  for (int time = 0; time < 3000; time += 25) {
    uint8_t dimmer = time < 2000 ? time / 10 : 200;
    recording.push(time, {dimmer, 32});
  }

  recue::Show show(recording, recue::usual_settings);
  for (auto &cue : recue::items(show->cues)) {
    for (auto &part : recue::items(cue.parts)) std::printf("Up in %d ms\n", int(part.rise));  // 2000
  }

  std::printf("Level %d\n", recue::Player(*show).frame(2500)[0]);  // 200
}
```
A show is plain data, and [src/show.stet](src/show.stet) describes each field. A `Player` also replays a show that you've edited.

| Setting | Usual | What it means |
|-|-|-|
| `tolerance` | 2 | How far a replayed level may be from the recorded one. For a pair, a level is 256 of its values. Raise it if fast fades come back in pieces, as they do when frames are stamped unevenly and you can't [give the tick](#the-consoles-tick). |
| `settle` | 250 ms | A level is *steady* if the channel shows no other within this time, before or after. Raise it if a channel that moves only a few levels drops out of its cue. |
| `max_delay` | 1000 ms | A fade that begins this soon after a cue is a delayed part of it. |

A console on a network usually sends a change at once, repeats it, and then goes quiet until the next. Just push the frames that you get. The limits are [below](#a-console-that-goes-quiet).

Fades are straight, so a curved fade or a sine effect comes back as many short cues. Three hours of 512 channels, with 359 cues and a chase, takes about 5 s and 350 MB to recover. With 100 pairs among those channels, it takes about 5 s and 420 MB. A sine effect on all 512 is far slower, at about 1.5 s for each recorded minute.

## The console's tick
If your console sends on a steady tick, but your recorder stamps each frame a little late or its clock drifts, give the tick when you recover. It helps most with chases and fast fades, which otherwise come back in pieces. It works on a console that goes quiet too. Leave it out if the console has no steady rate.
```cpp
// 40 frames a second. The tick is in microseconds, from 1,000 to 1,000,000.
recue::Show show(recording, recue::usual_settings, 25'000);

// Each frame's time in the show, to line the cues up with your own log.
std::vector<int64_t> times = recording.corrected_times(25'000);
```
The recording isn't changed, so you can recover it again with another tick or none. On the cue sheet, give one argument such as `tick=25` or `tick=22.727`, in milliseconds with up to three decimals, anywhere among the others.

The first frame keeps its stamp, and each gap between stamps is taken to be the nearest whole number of ticks. A frame's *corrected time* is the first stamp plus all the ticks so far.

Frames that were held up may land on one tick. If they aren't all alike, the last keeps that time, and the others go before it, a tick apart. If that would reach or pass the frame before them, they're spaced evenly between that frame and their last instead. Frames on the first frame's tick don't move.

Only then is each time rounded to the nearest millisecond. A half goes up, as half a tick does. **The show is in corrected times, and every promise and limit on this page goes by them.** If every frame is late by less than half a tick, the show doesn't depend on how late, except that the first frame's lateness shifts all of it.

A tick is refused with a `recue::Error` if it's out of range, or if it's *wrong*: the corrected recording is longer or shorter than the stamped one by more than 2% of the stamped length plus one tick. It has these limits:

| Limit | Beyond it | What you can do |
|-|-|-|
| Frames that differ don't land on the first frame's tick, or crowd so that they're moved less than a millisecond apart | They may have one corrected time, and no replay could give both. Recovery throws `recue::SharedTime`, an `Error` that names the later frame. A frame that only repeats the one before does no harm. | Mend that stamp, or recover with no tick. `corrected_times` still answers, and shows every time that's shared. |
| Lateness and drift together change each gap by less than half a tick | That gap may be miscounted, which moves every later time. So a stall, or one late frame, can still be miscounted by a tick. A clock that's 0.1% out does that in a silence of 500 ticks. | Mend those stamps, or have the console send more often while it's quiet. |
| The tick is the console's own | One that's within about 2% isn't refused, and stretches the show's times. Nor, usually, is a much shorter one, which corrects little. | Work it out from the console's frame rate. |
| The tick is a whole number of milliseconds | Corrected times are up to half a millisecond from the true ones, so what's promised of true times may not hold. | Raise `tolerance` if a fast fade comes back in pieces. |

Of 1,000 drawn running lights with fades, whose frames were up to 5 ms late, about 290 came back as one chase with no tick, and all did with their tick of 25 ms. On a tick of 22.727 ms, about 330 did without it and 950 with it, or 990 at a `tolerance` of 4. A tick takes a second copy of the recording, which adds about 100 MB and a tenth of the time to the three hours above.

## Cues
Channels that faded together come back in one cue. If the console rounds to the nearest level and the frames have their true times, a fade that runs to its end has its start right to within a frame, and its time to within two. A time in tenths of a second is nearly always exact. That holds while [chases](#chases) run on other channels, and so does what's said below of interruptions and of a pair's moves. It has these limits:

| Limit | Beyond it | What you can do |
|-|-|-|
| A delay is longer than two frames, plus the time that the cue's gentlest fade takes to move by one level | The delay looks like a console's rounding, and may be dropped. | Use a `tolerance` of 0, if your frames have their true times. |
| Each channel moves by 20 levels or more | Its time is less sure. If the console rounds down, a slow move of a few levels often gets a start of its own, or leaves its cue. | Raise `settle` above the time that it takes to move by one level, which mends most. |
| Between two fades, a channel rests for over three frames plus the time that the gentler one takes to move by one level | It's like a takeover, below. The level between them may be a little out, and if they go the same way at about the same speed, they may come back as one fade. | Leave a longer pause while you record. |
| No effect, such as a sine or a flicker, is running on another channel | The effect comes back as cues, and the frames can't tell those from yours. It may move a cue beside it, or split it. | Stop the effect while you record, or leave its channels out of the frames that you push. |

Rarely, fades that began together come back as two parts of their cue, with slightly different times.

## Interruptions
When a cue takes a channel over from one that's still fading, both come back as you wrote them:
- The channel stays in the earlier cue, with that cue's time, no delay, and the target that it was heading for, to within 3 levels.
- It's in the later cue too, with that cue's time and no delay. A snap has a time of 0.
- One interruption names the channel, at the later cue's time.

Starts are right to within a frame, and times to within two. A fade that stops too briefly to tell from its own steps counts as interrupted, and a jump to a held level that's wholly between two frames is a snap. A fade that ended and rested isn't interrupted, and nor is one whose next cue just follows on. At the usual settings, that holds within these limits:

| Limit | Beyond it |
|-|-|
| The console rounds to the nearest level, and frames have their true times and come every 23 to 33 ms | Starts and targets are less sure, and the channel may be a part of its own. |
| The cues as written keep your tolerance and your steady levels | Some consoles take over from between two levels, which a replay doesn't. A fade of over half a second a level may then come back delayed, or in pieces. |
| Another channel of the earlier cue goes the same way in the same time, by 20 levels or more, and finishes | If none finishes, the fade ends at the level that it had reached. A cue that follows on looks the same, and counts as an interruption, if no channel rests or reaches full or out. |
| Another channel of the later cue starts from rest in that cue's time, and moves by 20 levels or more | The later cue's start is where the two lines cross, which on slow fades can be many frames out. |
| The channel had moved 20 levels or more, had 5 or more to go, and then moves 20 or more | The takeover may be missed, or put at the wrong time. |
| It snaps, turns around, or at least doubles or halves its speed | The two fades may come back as one that's a little early or late, and that can shift the rest of its cue. |

The frames can't settle everything, even within those limits:
- If a fade is cut in its first ten frames or so, targets that are more than 3 levels apart can give the very same frames. You get full or out if that suits them. If it shows in fewer than three frames, or the next fade does, the cues may be wrong in other ways too.
- A snap that first shows in the frame where the fade would have arrived looks as if it followed on, and isn't reported.

Of drawn pairs of cues whose first took a second or more, about 3 in 10,000 came back wrong, nearly all for those two reasons. If the later fade takes over half a second a level, it's about 6 in 10,000, and the channel may then be a part of its own.

## Chases
A *running light* takes each channel to full in turn, as it takes out the one before. At the usual settings, one that you ran steadily comes back as one chase, with the channels and levels that you wrote. Each beat, step time and fade time is right to within a frame, wherever the frames fall. That's so for slow steps too, such as 30 s, and for several lights at once. It holds within these limits:

| Limit | Beyond it | What you can do |
|-|-|-|
| Three whole loops | It stays as cues. | Let it run longer while you record. |
| Every beat matches its step, within the tolerance | The odd beat is a cue, and splits the chase. In a crossfade, the beat next to it may be a cue too. A channel that skips a beat leaves the chase. | Delete the cue and join the two chases, or raise `tolerance` above the difference. |
| Frames have their true times | Fast fades come back in pieces, or as cues. A millisecond can be enough. | [Give the tick](#the-consoles-tick), or stamp each frame with the time that the console sent it. Failing that, a `tolerance` of 10 mends most chases whose frames are a millisecond or two late. |
| Steps snap, or fade for anything from two frames to the whole step | A shorter fade looks like a snap on some passes, so beats drop out. A higher tolerance doesn't help. | On the console, make the steps snap or lengthen their fades while you record, or have it send frames faster. |
| Steps of 100 ms or more, and a frame every 23 to 33 ms | It often works, but isn't promised. | Slow the chase down while you record. |
| Any other light that repeats at the same time has a loop that's over five frames longer or shorter. For another running light, it's enough that its beats stay over two frames clear. Either way, the rule below doesn't make them one | The two may come back as one chase. If they begin or end apart, or drift apart, some or all of their beats are cues. | Record them one at a time. |

Even within those limits, about 1 in 20,000 drawn lights that ran beside another, or between two cues, was split or lost some beats to cues.

If a cue ends a running light during a fade, that beat may come back as a cue, and in a crossfade so may the one before.

If you change its speed, you get a chase for each speed, though about a loop at the change may be in the wrong one, or be cues. That holds if each speed runs for eight loops, and a loop changes by six frames or more. A smaller change is usually found too. If it isn't, you may get one chase at the average speed, cues for one of the speeds, or channels in separate chases.

If you reverse it, or give it another order or fade time, you get a chase for each side of the change. Each has all of the light's channels, and the looks and times that you wrote. Again, about a loop at the change may be in the wrong chase, or be cues. That holds if each side runs for eight loops, and a fade time changes by 100 ms or more. With less, one side or both may be cues. If one fade time keeps the tolerance throughout, you may get one chase. If the same changes come around at exactly the same counts for three loops, that's one long chase. Of 80,000 drawn lights with changes, one came back wrong.

Beats that come back as cues are like any others, so a cue of yours that comes just after one may be a delayed part of it.

### Which channels are one chase
The frames can't tell one chase from two that keep in step, so there's one rule. Take channels that go around in step, as they do if one's loop is the other's or fits into it a whole number of times, and that begin and end within about a loop of each other. **They're one chase if they share a beat on every loop, or if all of their beats together are evenly spaced,** to within about a frame. That's so even if some of them would make a running light by themselves. If one runs a little longer, its extra beats are cues.

Two running lights that drift apart, or that share no beat and fall unevenly between each other, are two chases. Other channels that keep in step may be taken for one chase with uneven steps, even if the rule doesn't join them.

### Any pattern
So a band of lamps, a color chase or any other pattern comes back as one chase too, with the steps, channels and levels that you wrote. Each beat, step time and fade time is right to within a frame. That holds within the limits for a running light, and these:

| Limit | Beyond it |
|-|-|
| Steps last 200 ms or more, and each changes some channel | Faster ones often work, but aren't promised. A step that changes nothing is added to the one before. |
| Some channel takes the whole loop to repeat | You may get a shorter loop, or a chase for each rate. |
| Every level is full or out, or else the steps snap | If a channel turns around short of full or out, and isn't seen to rest there, that level is an estimate, and the chase may come back in pieces. |
| No channel moves by just one level, and next by one more the same way | A slow fade gives the same frames, so those steps may be merged, or the channel may leave the chase. |
| The steps are all of one length | Only the rule above is promised. A band with uneven steps shares no beats, so it comes back as several running lights. |
| The stage was on the last look beforehand | Some of the first beat may be a cue. If it changes none of the first step's channels, the chase may begin with its second step. If it changes nothing, or only nudges one of them, it may not count toward the three loops. |

A step may snap or fade, whatever the others do. Even within those limits, about 1 in 40,000 drawn chases whose steps had fade times of their own came back wrong. If a step's rising and falling times differ, it's about 1 in 500, nearly all with a fade of exactly two frames, which may show in only one. A cue that comes just before a chase, nearly on its beat, spoils about 1 in 2,000. What's said above of a change of speed, order or fade time is only promised for a running light. About 1 other chase in 100 is split by channel when its speed changes.

### A console that goes quiet
All that's said of chases holds however long the console is quiet between changes. "A frame" is then the time between frames at its full rate. That has these limits:

| Limit | Beyond it | What you can do |
|-|-|-|
| The console sends each change at once, and repeats it at least twice at its full rate | The frames may not show its rate. A chase that snaps may come back as cues, as several chases, or with its step times evened out. | Have the console send all the time, or repeat more. Or have your recorder push the latest levels again, at the console's full rate, whenever no frame comes. |
| No frames are lost as well | A silence can't be told from a loss. A slow fade may seem to start up to half a level early, and a fast one that lost its first frame may come back in pieces. | Have the console send all the time. |

It takes three silences to show that a console goes quiet. In a capture with fewer, a slow fade may also seem to start early, and a fader's may run on through a silence. Even within those limits, about 1 in 2,500 drawn running lights with fades of 10 to 200 s had a time that was a few frames out. Each of those had fades of over 100 s.

## Moving lights
A moving light's pan or tilt is one value on two channels: 256 times a coarse byte, plus a fine byte. Mark each such *pair* when you begin a recording, coarse channel first. Its channels may be anywhere in the frame, and you push frames of bytes as before.
```cpp
// A dimmer, pan on channels 1 and 2, and tilt on 3 and 4.
std::vector<recue_ChannelKind> kinds(5, recue::fader);
recue::Recording recording(kinds, {{/*coarse*/ 1, /*fine*/ 2}, {3, 4}});
```
That throws `recue::BadPair`, a `recue::Error` that names the channel, if one isn't in the frame, is a selector or is used twice. On the cue sheet the same pairs are `2+3 4+5`, in any order among the selectors, and a target is printed as `2+3@42000`.

The show lists its `pairs`, and its opening look is still bytes. A cue, a step or an interruption names a pair by its coarse channel, with a target from 0 to 65,535. A `Player` fades it as one value, and gives frames of bytes.

All that's said above of a fader holds for a pair, on a quiet console too. **For a pair, a level is 256 of its values**, so the usual tolerance is 512, and 0 is exact. Out is 0, full is 65,535, and it's steady only while neither byte changes. A pair also has these:
- A straight move of 20 values or more, from rest to rest, is one fade. Its start is right to within a frame, and its time to within two.
- A cue's move stays whole if frames are stamped to a whole millisecond, though the console worked them out between milliseconds.
- A chase of positions needn't reach full or out, if each position is held long enough to be steady.

Those have limits of their own:

| Limit | Beyond it | What you can do |
|-|-|-|
| A rest lasts over three frames, plus the time that the gentler move takes for one value | A move that's within the tolerance may be dropped, or joined to the next. So may a small curve, such as a tight circle. | Lower `tolerance`. |
| With stamps to a whole millisecond, a pair moves by 512 values in a millisecond at most. That's from out to full in 128 ms | No one fade may keep the tolerance, and the move is then in pieces. | Raise `tolerance`. |
| In a chase of positions, each fade moves by 20 values or more. Snaps may be smaller | Its time is less sure, and the pair may leave the chase. | Make those steps snap while you record. |
| The console fades all 16 bits | If it only moves the coarse byte, each step of a slow fade is a snap from rest to rest, and so a cue. | Don't mark that pair. |
| `tolerance` is above 0, or else the frames have their true times and each move runs from rest to rest | The replay is exact, but the move may be in many pieces. | Use a `tolerance` of 1 or more. |

Interruptions and chases are still only promised if frames have their true times.

## What's proved, checked and tested
[src/meaning.stet](src/meaning.stet) says what level a show gives each channel at any time, which for a pair is its one value. The rules below go by it, and it shares no code with the player.

**Proved.**
- The recording holds exactly the frames that it accepted. It refuses a frame only for its size or its time, and that changes nothing. It refuses pairs exactly when one of their channels isn't in the frame, is a selector or is used twice.
- A `Player` gives exactly the levels that meaning.stet describes, for any show that it accepts and any time. Each fade is a straight line to the nearest level, from wherever the channel then is. A pair's two bytes always make up its one value, so it doesn't jump when the fine byte rolls over.
- A `Player` never panics. It refuses a show exactly when a chase has no steps, something that's played names a channel that isn't there, a pair's channel is missing or used twice, anything names a fine channel, or a one-byte channel is sent above 255. In C++, a number that's outside its field's range, such as a negative time, is an error too.
- Recovered cues are in order. No part is delayed by more than `max_delay`, and parts that begin together are never in two cues.
- A recovered chase has at least three whole loops, and its beats are in order.
- You get the "no frames" error exactly when the recording is empty, unless your tick is out of range.
- Corrected times are exactly those [above](#the-consoles-tick). They're refused exactly when the tick is out of range, is wrong, or would put a frame after the latest time allowed. Recovery also refuses a tick if two different frames have one corrected time, and for no other reason. A tick that's accepted may still not be your console's.
- If you give the console's exact tick, it has one look on each tick, and every stamp is late by less than half a tick, that tick isn't called wrong. The corrected times are then the console's own, counted from the first stamp, to the nearest millisecond. It's only tested that the show then just shifts with the first stamp, and that a drifting clock is corrected too.

**Checked on every call.** The cues are checked before they're returned. It's proved that the check covers every frame, at its corrected time if you gave a tick, and that they're returned exactly when all of this is true:
- Every recorded level is replayed within the tolerance, and so is every value of a pair.
- Every steady level is exact, in all 16 bits for a pair, and so is every level of a selector. At the usual `settle`, that leaves out the first and last quarter second of a hold, and so all of a hold of under half a second.
- No cue and no chase gives a selector a fade time, or sends it to any slot but the one in the frame on either side of that moment. So it never shows another slot, even between frames.
- The opening look is the first frame, and no cue or beat comes before it.
- The show lists the pairs that you marked, and names none of their fine channels.
- No cue and no step names a channel twice.
- Each interruption is between two different cues or chases of the show, which both hold all of its channels.

Faders and pairs are only checked at the times of your frames. What they do in between, as in a quiet console's silence, is only tested. If the check ever failed, you'd get an error and keep your recording.

**Only tested.** The proofs stop at the search for cues, so none of this is proved:
- The search always finishes, without a panic and with cues that pass the check. That's tested on generated recordings.
- The cues are the ones that you wrote, with the right groups, times, interruptions and chases, and each step's average `wait`. That includes all that the sections above say of cues, interruptions, chases and a pair's moves. It also includes that a chase has no effect on what's beside it, which is tested by recovering each alone and together. It's all tested on written and generated shows, played by a separately written model console. The model has two kinds of rounding, takeovers from whole and exact levels, late and lost frames, pairs, stamps to a whole millisecond, a tick, and silences between changes. [REVIEWS.md](REVIEWS.md) lists cases that still come back wrong.
- meaning.stet describes what a console does. The player is compared with the model on edited shows.
- An error names the right channel or frame, and recovery gives the right reason for refusing a tick.
- The C++ code works. That's tested by test/hosts.sh.

The library hasn't been tried on a capture from a real console.

# recue
Turns a recorded stream of stage light levels back into editable cues. It's a library for C++ programs. You capture the console's output and push its frames. It finds which channels faded together, their delays and their rising and falling times, where one fade interrupted another, and which looks loop as a chase. Capture and export stay with you.

## Try it
```sh
stet release recue.stet --lib c -o dist/c
cc -O2 -c dist/c/recue_rt.c -o dist/recue_rt.o
cc -O2 -c dist/c/recue_try.c -o dist/recue_try.o
c++ -std=c++17 -O2 -Idist/c hosts/cpp/cue_sheet.cpp \
  dist/recue_rt.o dist/recue_try.o dist/c/librecue.a -pthread -o dist/cue_sheet
dist/cue_sheet 4 < hosts/cpp/sample.txt
```
Each line of the sample is a time in milliseconds and seven levels. The `4` marks channel 4 as a selector, such as a color wheel. This prints:
```text
Opening: 0 0 180 0 0 0 0
Cue 1 at 1s
  up 3s, down 5s: 1@255 2@200 3@0
  snap: 4@64
  delay 0.5s, fade 1s: 5@128
Cue 2 at 2.501s
  fade 2s: 2@30
Chase 1 at 7s, for 8 steps
  Step of 0.4s
    fade 0.2s: 6@255 7@0
  Step of 0.4s
    fade 0.2s: 6@0 7@255
At 2.501s, cue 2 interrupts cue 1 on: 2
```

## Call it
Include [hosts/cpp/recue.hpp](hosts/cpp/recue.hpp), and link as above. The library numbers channels from 0, and throws `recue::Error` when a call fails.
```cpp
#include <cstdio>
#include "recue.hpp"

int main() {
  recue::Recording recording({recue::fader, recue::selector});
  for (int time = 0; time < 3000; time += 25) {
    uint8_t dimmer = time < 2000 ? time / 10 : 200;
    recording.push(time, {dimmer, 32});
  }

  recue::Show show(recording, recue::usual_settings);
  for (auto &cue : recue::items(show->cues)) {
    for (auto &part : recue::items(cue.parts)) std::printf("Up in %d ms\n", int(part.rise));  // 2000
  }

  std::printf("Level %d\n", recue::Player(*show).frame(2500)[0]);  // 200
}
```
A show is plain data, and [src/show.stet](src/show.stet) describes each field. A `Player` also replays a show that you've edited.

| Setting | Usual | What it means |
|-|-|-|
| `tolerance` | 2 | How far a replayed level may be from the recorded one. Raise it if fast fades come back in pieces, as they do when frames are stamped unevenly. |
| `settle` | 250 ms | A level is *steady* if the channel shows no other within this time, before or after. Raise it if a channel that moves only a few levels drops out of its cue. |
| `max_delay` | 1000 ms | A fade that begins this soon after a cue is a delayed part of it. |

Fades are straight, so a curved fade or a sine effect comes back as many short cues. Three hours of 512 channels, with 359 cues and a chase, takes about 5 s and 350 MB to recover. A sine effect on all 512 is far slower, at about 1.5 s for each recorded minute.

## Chases
A *running light* takes each channel to full in turn, as it takes out the one before. At the usual settings, one that you ran steadily comes back as one chase, with the channels and levels that you wrote. Each beat, step time and fade time is right to within a frame, wherever the frames fall. That holds within these limits:

| Limit | Beyond it | What you can do |
|-|-|-|
| Three whole loops | It stays as cues. | Let it run longer while you record. |
| Every beat matches its step, within the tolerance | The odd beat is a cue, and splits the chase. In a crossfade, the beat next to it may be a cue too. | Delete the cue and join the two chases, or raise `tolerance` above the difference. |
| Frames have their true times | Fast fades come back in pieces, or as cues. A millisecond can be enough. | Stamp each frame with the time that the console sent it, such as its number times the frame period. Failing that, a `tolerance` of 10 mends most chases whose frames are a millisecond or two late. |
| Steps snap, or fade for anything from two frames to the whole step | A shorter fade looks like a snap on some passes, so beats drop out. A higher tolerance doesn't help. | On the console, make the steps snap or lengthen their fades while you record, or have it send frames faster. |
| Steps of 100 ms or more, and a frame every 23 to 33 ms | It often works, but isn't promised. | Slow the chase down while you record. |

Other chases are found in the same way. But if a channel turns around short of full or out, and isn't seen to rest there, that level is an estimate, and the chase may come back in pieces.

## What's proved, checked and tested
**Checked on every call.** Before any cues are returned, they're replayed against each recorded frame. It's proved that only cues that pass are returned, and that passing means:
- Every level is within the tolerance.
- Every steady level is exact, and so is every level of a selector.
- No cue and no chase gives a selector a fade time.

If the check ever failed, you'd get an error and keep your recording. That it always passes is only tested, on generated recordings.

**Proved.** The recording holds exactly the frames that it accepted. It refuses a frame only for its size or its time, and that changes nothing. In a replay, a single fade never overshoots, and is on its target when its time is up.

**Only tested.** The rest of the player, which the check relies on, is tested by examples, and recovered cues are also replayed on a separately written model console. That the cues are the ones the designer wrote, with the right groups, times, interruptions and chases, is tested on that model, with two kinds of rounding and with late and lost frames. What's said of running lights above is tested on that model too, on generated lights with and without an odd beat, and isn't proved. The library hasn't been tried on a capture from a real console. The C++ code is tested by test/hosts.sh.

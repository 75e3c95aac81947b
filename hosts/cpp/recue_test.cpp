// Tests the library as a C++ program sees it.
#include "recue.hpp"

#include "expect.hpp"

namespace {

using Levels = std::vector<uint8_t>;
using Times = std::vector<int64_t>;

const std::string tick_out_of_range = "the tick isn't from 1,000 to 1,000,000 microseconds";
const std::string wrong_tick = "the tick is wrong, since it changes the recording's length by more than 2% plus one tick";

// Returns the message that `action` throws, or "" if it returns.
template <class Action> std::string error_of(Action action) {
  try {
    action();
    return "";
  } catch (const recue::Error &error) {
    return error.what();
  }
}

void a_recovered_cue_can_be_edited_and_replayed() {
  recue::Recording recording({recue::fader, recue::selector});
  for (int time = 0; time < 2000; time += 25) recording.push(time, time < 1000 ? Levels{0, 0} : Levels{80, 4});

  recue::Show show(recording);
  EXPECT(show->cues.size == 1 && show->cues.data[0].time == 1000);
  EXPECT(recue::Player(*show).frame(1000) == (Levels{80, 4}));

  recue_Part &part = show->cues.data[0].parts.data[0];
  part.targets.data[0].level = 90;
  part.delay = 500;
  recue::Player player(*show);
  EXPECT(player.frame(1499) == (Levels{0, 0}) && player.frame(1500) == (Levels{90, 4}));

  part.targets.data[0].channel = 2;
  EXPECT(error_of([&] { recue::Player{*show}; }) == "the show has no channel 2");
  part.targets.data[0].channel = 0;
  part.rise = -1;
  EXPECT(error_of([&] { recue::Player{*show}; }) != "");
}

void a_show_written_by_hand_is_played_or_refused() {
  uint8_t opening[] = {200};
  recue_Target target = {/*channel*/ 0, /*level*/ 100};
  recue_Part part = {};
  part.fall = 100;
  part.targets.data = &target;
  part.targets.size = 1;
  recue_Step step = {};
  step.parts.data = &part;
  step.parts.size = 1;
  int64_t beats[] = {1000};
  recue_Chase chase = {};
  chase.beats.data = beats;
  chase.beats.size = 1;
  recue_Show show = {};
  show.opening.data = opening;
  show.opening.size = 1;
  show.chases.data = &chase;
  show.chases.size = 1;
  EXPECT(error_of([&] { recue::Player{show}; }) == "a chase has no steps");

  chase.steps.data = &step;
  chase.steps.size = 1;
  recue::Player player(show);
  EXPECT(player.frame(INT64_MIN) == Levels{200} && player.frame(1050) == Levels{150});
  EXPECT(player.frame(INT64_MAX) == Levels{100});
}

void a_pair_written_by_hand_is_played_or_refused() {
  uint8_t opening[] = {0, 250, 0};
  recue_ChannelPair pair = {/*coarse*/ 0, /*fine*/ 1};
  recue_Target targets[] = {{/*channel*/ 0, /*level*/ 262}, {/*channel*/ 1, /*level*/ 5}};
  recue_Part part = {/*delay*/ 0, /*rise*/ 1200, /*fall*/ 5000, {targets, 1, 0}};
  recue_Cue cue = {/*time*/ 0, {&part, 1, 0}};
  recue_Show show = {};
  show.opening = {opening, 3, 0};
  show.cues = {&cue, 1, 0};
  show.pairs = {&pair, 1, 0};

  recue::Player player(show);
  EXPECT(player.frame(500) == (Levels{0, 255, 0}) && player.frame(600) == (Levels{1, 0, 0}));
  EXPECT(player.frame(1200) == (Levels{1, 6, 0}));

  auto refusal = [&] { return error_of([&] { recue::Player{show}; }); };
  part.targets.size = 2;
  EXPECT(refusal() == "channel 1 is a pair's fine channel");
  targets[1] = {2, 256};
  EXPECT(refusal() == "channel 2 is sent above 255");
  part.targets.size = 1;
  pair = {0, 3};
  EXPECT(refusal() == "channel 3 is paired, but isn't in the frame");
  pair = {0, 0};
  EXPECT(refusal() == "channel 0 is paired twice");
}

void a_bad_pair_is_refused_for_its_channel() {
  auto refusal = [](const std::vector<recue_ChannelPair> &pairs) {
    return error_of([&] { recue::Recording({recue::fader, recue::fader, recue::fader, recue::selector}, pairs); });
  };

  EXPECT(refusal({{0, 4}}) == "channel 4 is paired, but isn't in the frame");
  EXPECT(refusal({{-1, 0}}) == "channel -1 is paired, but isn't in the frame");
  EXPECT(refusal({{2, 3}}) == "channel 3 is a selector, and can't be paired");
  EXPECT(refusal({{1, 1}}) == "channel 1 is paired twice");
  EXPECT(refusal({{0, 1}, {2, 1}}) == "channel 1 is paired twice");
  EXPECT(refusal({{2, 0}}) == "");
}

void a_recording_outlives_its_errors() {
  recue::Recording recording({recue::fader});
  EXPECT(error_of([&] { recue::Show{recording}; }) == "the recording has no frames");

  recording.push(10, {7});
  EXPECT(error_of([&] { recording.push(20, {1, 2}); }) == "the frame has the wrong number of channels");
  EXPECT(error_of([&] { recording.push(-1, {1}); }) == "the frame's time is out of range");
  EXPECT(error_of([&] { recording.push(10, {1}); }) == "the frame isn't later than the one before");

  recue_Settings settings = recue::usual_settings;
  settings.settle = -1;
  EXPECT(error_of([&] { recue::Show{recording, settings}; }) != "");

  recording.push(20, {7});
  recue::Show show(recording);
  EXPECT(show->opening.data[0] == 7 && show->cues.size == 0);
}

void times_are_corrected_or_the_tick_is_refused() {
  recue::Recording recording({recue::fader});
  EXPECT(recording.corrected_times(25'000).empty());

  for (int64_t stamp : {3, 26, 57, 76, 154, 178}) recording.push(stamp, {0});
  EXPECT(error_of([&] { recording.corrected_times(999); }) == tick_out_of_range);
  EXPECT(error_of([&] { recording.corrected_times(65'000); }) == wrong_tick);
  EXPECT(recording.corrected_times(25'000) == (Times{3, 28, 53, 78, 153, 178}));

  recue::Recording latest({recue::fader});
  for (int64_t stamp : {recue_max_time - 24, recue_max_time}) latest.push(stamp, {0});
  EXPECT(error_of([&] { latest.corrected_times(25'000); }) == "the tick puts a frame's time out of range");
}

void a_recording_is_recovered_with_a_tick_and_without() {
  recue::Recording recording({recue::fader});
  auto refusal = [&](int64_t tick) { return error_of([&] { recue::Show{recording, recue::usual_settings, tick}; }); };
  EXPECT(refusal(25'000) == "the recording has no frames");

  for (int frame = 0; frame < 80; frame++) recording.push(25 * frame + frame % 7, frame < 40 ? Levels{0} : Levels{80});
  EXPECT(refusal(0) == tick_out_of_range && refusal(1'000'001) == tick_out_of_range);
  EXPECT(refusal(33'333) == wrong_tick);

  recue::Show ticked(recording, recue::usual_settings, 25'000), stamped(recording);
  EXPECT(ticked->cues.size == 1 && ticked->cues.data[0].time == 1000);
  EXPECT(stamped->cues.size == 1 && stamped->cues.data[0].time == 1005);

  recording.push(1980, {81});
  Times times = recording.corrected_times(25'000);
  EXPECT(times[79] == 1963 && times[80] == 1975 && refusal(25'000) == "");
}

void different_frames_on_the_first_tick_are_refused() {
  recue::Recording recording({recue::fader});
  for (uint8_t stamp : {0, 10, 25}) recording.push(stamp, {stamp});
  EXPECT(error_of([&] { recue::Show{recording, recue::usual_settings, 25'000}; }) ==
         "frame 1 differs from the frame before, but is less than half a tick after it");
}

}  // namespace

int main() {
  a_recovered_cue_can_be_edited_and_replayed();
  a_show_written_by_hand_is_played_or_refused();
  a_pair_written_by_hand_is_played_or_refused();
  a_bad_pair_is_refused_for_its_channel();
  a_recording_outlives_its_errors();
  times_are_corrected_or_the_tick_is_refused();
  a_recording_is_recovered_with_a_tick_and_without();
  different_frames_on_the_first_tick_are_refused();
}

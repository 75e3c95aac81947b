// Runs recordings of a real size through the library, and prints how long they take.
#include <algorithm>
#include <chrono>
#include <cmath>
#include <functional>
#include <random>

#include "expect.hpp"
#include "recue.hpp"

namespace {

using Levels = std::vector<uint8_t>;
using Source = std::function<void(int64_t time, Levels &levels)>;

constexpr int64_t frame_gap = 23, minute = 60'000;

double seconds_now() {
  return std::chrono::duration<double>(std::chrono::steady_clock::now().time_since_epoch()).count();
}

// A quiet console sends a change three times, and otherwise a frame a second.
enum class Console { full_rate, quiet };

// Late frames are stamped under half a tick late, and are recovered with the tick. The first is on time.
enum class Stamps { exact, late };

// Records `source`, recovers it, and compares a replay with a second copy of the source.
void run(const char *name, const std::vector<recue_ChannelKind> &kinds, int64_t length, const Source &source,
         const std::function<void(const recue_Show &)> &inspect = [](auto &) {}, Console console = Console::full_rate,
         const std::vector<recue_ChannelPair> &pairs = {}, Stamps stamps = Stamps::exact) {
  std::mt19937 lateness(4);
  double began = seconds_now();
  recue::Recording recording(kinds, pairs);
  Source live = source;
  Levels levels(kinds.size()), before;
  int64_t changed = 0, sent = 0;
  for (int64_t time = 0; time < length; time += frame_gap) {
    live(time, levels);
    if (levels != before) changed = time;
    before = levels;
    if (console == Console::quiet && time - changed > 2 * frame_gap && time - sent < 1000) continue;

    recording.push(stamps == Stamps::late && time > 0 ? time + lateness() % (frame_gap / 2 + 1) : time, levels);
    sent = time;
  }

  double recorded = seconds_now();
  recue::Show show =
      stamps == Stamps::late ? recue::Show(recording, recue::usual_settings, 1000 * frame_gap) : recue::Show(recording);
  std::printf("%s: recorded in %.1f s, recovered in %.1f s, as %zu cues and %zu chases\n", name, recorded - began,
              seconds_now() - recorded, show->cues.size, show->chases.size);
  std::fflush(stdout);
  inspect(*show);

  recue::Player player(*show);
  live = source;
  levels.assign(kinds.size(), 0);
  for (int64_t time = 0; time < length; time += frame_gap) {
    live(time, levels);
    Levels replayed = player.frame(time);
    for (auto [coarse, fine] : pairs) {
      int error = 256 * (replayed[coarse] - levels[coarse]) + replayed[fine] - levels[fine];
      EXPECT(std::abs(error) <= 256 * recue::usual_settings.tolerance);
      replayed[coarse] = levels[coarse];
      replayed[fine] = levels[fine];
    }
    for (size_t channel = 0; channel < kinds.size(); channel++) {
      int allowed = kinds[channel] == recue::selector ? 0 : recue::usual_settings.tolerance;
      EXPECT(std::abs(replayed[channel] - levels[channel]) <= allowed);
    }
  }
}

// A full universe for three hours. Every 30 s there's a cue on about half of the channels, of which
// 32 are selectors. The first 8 channels run a chase throughout, and the pairs come next.
void an_evening(const char *name, Console console, int64_t pair_count = 0, Stamps stamps = Stamps::exact) {
  std::vector<recue_ChannelKind> kinds(480, recue::fader);
  kinds.resize(512, recue::selector);

  std::vector<recue_ChannelPair> pairs;
  for (int64_t at = 0; at < pair_count; at++) pairs.push_back({8 + 2 * at, 9 + 2 * at});

  auto source = [kinds, pairs_end = size_t(8 + 2 * pair_count), random = std::mt19937(1), from = std::vector<int>(512),
                 to = std::vector<int>(512), cue = int64_t(0)](int64_t time, Levels &levels) mutable {
    if (time / 30'000 > cue) {
      cue++;
      from = to;
      for (size_t channel = 8; channel < 512; channel++) {
        if (random() % 2) to[channel] = int(random() % (channel < pairs_end ? 65'536 : 256));
      }
    }

    double elapsed = double(time - cue * 30'000);
    double risen = std::min(elapsed / 3000, 1.0), fallen = std::min(elapsed / 5000, 1.0);
    for (size_t channel = 8; channel < 512; channel++) {
      double progress = kinds[channel] == recue::selector ? 1 : to[channel] > from[channel] ? risen : fallen;
      int value = int(from[channel] + (to[channel] - from[channel]) * progress + 0.5);
      if (channel < pairs_end) levels[channel++] = uint8_t(value / 256);
      levels[channel] = uint8_t(value % 256);
    }
    for (int64_t channel = 0; channel < 8; channel++) levels[channel] = time / 400 % 8 == channel ? 255 : 0;
  };

  run(name, kinds, 180 * minute, source, [](const recue_Show &show) {
    EXPECT(show.chases.size == 1 && show.chases.data[0].steps.size == 8);
    EXPECT(show.cues.size == 359 && show.interruptions.size == 0);
    for (auto &cue : recue::items(show.cues)) {
      int64_t fall = &cue == show.cues.data ? 3000 : 5000;  // Nothing falls in the first cue.
      EXPECT(cue.parts.size == 2 && cue.parts.data[0].rise == 3000 && cue.parts.data[0].fall == fall);
    }
  }, console, pairs, stamps);
}

// A full universe for an hour, with 120 early GOs. A cue fades two thirds of the channels in 8 s.
// A few seconds in, the next takes half of those back out, and moves the last third from rest.
void an_hour_of_early_gos() {
  struct Fade {
    int64_t start, duration;
    double from, to;
    double at(int64_t time) const { return from + (to - from) * std::min(double(time - start) / duration, 1.0); }
  };

  auto source = [random = std::mt19937(3), fades = std::vector<Fade>(512, {0, 1, 0, 0}), cue = 0,
                 due = int64_t(1000)](int64_t time, Levels &levels) mutable {
    if (cue < 240 && time >= due) {
      bool is_early = cue++ % 2;
      for (size_t channel = 0; channel < 512; channel++) {
        if (channel % 3 == (is_early ? 0 : 2)) continue;

        Fade &fade = fades[channel];
        double to = is_early && channel % 3 == 1 ? 0 : random() % 64 + (fade.to < 128 ? 192 : 0);
        fade = {due, is_early ? 5000 : 8000, fade.at(due), to};
      }
      due += is_early ? 15'000 + random() % 8000 : 2000 + random() % 5000;
    }
    for (size_t channel = 0; channel < 512; channel++) levels[channel] = uint8_t(fades[channel].at(time) + 0.5);
  };

  std::vector<recue_ChannelKind> kinds(512, recue::fader);
  run("An hour of early GOs", kinds, 60 * minute, source, [](const recue_Show &show) {
    EXPECT(show.cues.size == 240 && show.interruptions.size == 120);
    for (size_t at = 0; at < show.cues.size; at++) {
      auto &parts = show.cues.data[at].parts;
      EXPECT(parts.size == 1 && parts.data[0].rise == (at % 2 ? 5000 : 8000));
    }
    for (auto &interruption : recue::items(show.interruptions)) EXPECT(interruption.channels.size == 171);
  });
}

// A running light whose steps of 125 ms crossfade, for three hours. No beat may drop out of it.
void a_running_light() {
  static constexpr int64_t first = 1000, step = 125, count = 4, beats = 180 * minute / step;
  auto source = [](int64_t time, Levels &levels) {
    int64_t beat = std::clamp<int64_t>((time - first) / step, 0, beats - 1);
    int64_t elapsed = std::clamp<int64_t>(time - first - beat * step, 0, step);
    levels.assign(count, 0);
    levels[beat % count] = uint8_t((255 * elapsed + step / 2) / step);
    levels[(beat + count - 1) % count] = uint8_t(255 - levels[beat % count]);
  };

  std::vector<recue_ChannelKind> kinds(count, recue::fader);
  run("A running light", kinds, first + beats * step + 1000, source, [](const recue_Show &show) {
    EXPECT(show.chases.size == 1 && show.cues.size == 0 && show.interruptions.size == 0);
    EXPECT(show.chases.data[0].steps.size == count && show.chases.data[0].beats.size == beats);
  });
}

// A live hour on a full universe. Each of 100 running lights has its own speed, and is reversed or given
// another fade time after every 9 to 15 loops. The other channels have a slow cue every minute.
void a_live_hour() {
  static constexpr int64_t lights = 100, count = 4, length = 60 * minute;
  struct Light {
    int64_t step, beat = -1, up = count - 1, down = 0, direction = 1, fade = 0, next_change = 40, sides = 1;
  };

  std::vector<Light> all;
  for (int64_t at = 0; at < lights; at++) all.push_back({300 + 41 * at + at * at % 7});

  int64_t sides = 0;
  auto cue_time = [](int64_t cue) { return cue * minute + 5877 + 617 * cue * cue % 20'000; };
  auto source = [all, &sides, cue_time, random = std::mt19937(5)](int64_t time, Levels &levels) mutable {
    levels.assign(levels.size(), 0);
    sides = 0;
    for (int64_t at = 0; at < lights; at++) {
      Light &light = all[at];
      if (time >= (light.beat + 2) * light.step && time < length - 2 * light.step) {
        if (++light.beat == light.next_change && time < length - 40 * light.step) {
          if (random() % 2) light.direction *= -1;
          else light.fade = 200 - light.fade;
          light.next_change += 36 + random() % 25;
          light.sides++;
        }
        light.down = light.up;
        light.up = (light.up + count + light.direction) % count;
      }

      int64_t elapsed = time - (light.beat + 1) * light.step;
      int64_t moved = elapsed >= light.fade ? 255 : (255 * elapsed + light.fade / 2) / light.fade;
      levels[count * at + light.down] = uint8_t(255 - moved);
      levels[count * at + light.up] = uint8_t(moved);
      sides += light.sides;
    }

    double progress = std::clamp((time - cue_time(time / minute)) / 30'000.0, 0.0, 1.0);
    for (size_t channel = count * lights; channel < levels.size(); channel++) {
      levels[channel] = uint8_t((time / minute % 2 ? 1 - progress : progress) * (channel - 380) + 0.5);
    }
  };

  std::vector<recue_ChannelKind> kinds(512, recue::fader);
  run("A live hour", kinds, length, source, [&](const recue_Show &show) {
    EXPECT(int64_t(show.chases.size) == sides && show.interruptions.size == 0);
    for (auto &chase : recue::items(show.chases)) {
      EXPECT(chase.steps.size == count);
      for (auto &step : recue::items(chase.steps)) EXPECT(step.parts.size == 1 && step.parts.data[0].targets.size == 2);
    }

    // A few beats at the changes are cues too.
    int64_t slow = 0;
    for (auto &cue : recue::items(show.cues)) {
      auto &part = cue.parts.data[0];
      if (part.targets.data[0].channel < count * lights) continue;

      EXPECT(std::abs(cue.time - cue_time(slow++)) <= frame_gap && part.rise == 30'000 && part.targets.size == 112);
    }
    EXPECT(slow == 60 && show.cues.size < 60 + size_t(sides) / 100);
  });
}

// A band that's half as wide as a full universe, for an hour. Its 256 pairs of channels share no beat.
void a_wide_band(const char *name, Console console) {
  static constexpr int64_t step = 200, count = 512;
  auto source = [](int64_t time, Levels &levels) {
    for (int64_t channel = 0; channel < count; channel++) {
      levels[channel] = (time / step + channel) % count < count / 2 ? 255 : 0;
    }
  };

  std::vector<recue_ChannelKind> kinds(count, recue::fader);
  run(name, kinds, 60 * minute, source, [](const recue_Show &show) {
    EXPECT(show.chases.size == 1 && show.cues.size == 0 && show.interruptions.size == 0);
    EXPECT(show.chases.data[0].steps.size == count && show.chases.data[0].beats.size == 60 * minute / step - 1);
  }, console);
}

Source noise(int spread) {
  return [spread, random = std::mt19937(2)](int64_t, Levels &levels) mutable {
    for (auto &level : levels) level = uint8_t(random() % spread);
  };
}

// These have no cues behind them, and are the slowest input for their size.
void effects_and_noise() {
  std::vector<recue_ChannelKind> kinds(16, recue::fader);
  run("Sine waves", kinds, 10 * minute, [](int64_t time, Levels &levels) {
    for (size_t channel = 0; channel < levels.size(); channel++) {
      levels[channel] = uint8_t(128 + 127 * std::sin(time / (500.0 + 37 * channel)));
    }
  });

  run("Flicker", kinds, 10 * minute, noise(4));
  run("Noise", kinds, 10 * minute, noise(256));
}

void effects_and_noise_on_pairs() {
  std::vector<recue_ChannelKind> kinds(16, recue::fader);
  std::vector<recue_ChannelPair> pairs;
  for (int64_t coarse = 0; coarse < 16; coarse += 2) pairs.push_back({coarse, coarse + 1});
  run("Circles on pairs", kinds, 10 * minute, [](int64_t time, Levels &levels) {
    for (size_t coarse = 0; coarse < levels.size(); coarse += 2) {
      int value = int(32'768 + 30'000 * std::sin(time / (500.0 + 37 * coarse)));
      levels[coarse] = uint8_t(value / 256);
      levels[coarse + 1] = uint8_t(value % 256);
    }
  }, [](auto &) {}, Console::full_rate, pairs);
  run("Flicker on pairs", kinds, 10 * minute, noise(4), [](auto &) {}, Console::full_rate, pairs);
  run("Noise on pairs", kinds, 10 * minute, noise(256), [](auto &) {}, Console::full_rate, pairs);
}

}  // namespace

// With an argument, this runs the recordings that have pairs, and the live hour.
int main(int argc, char **) {
  if (argc > 1) {
    an_evening("An evening with 100 pairs", Console::full_rate, 100);
    an_evening("An evening with 100 pairs on a quiet console", Console::quiet, 100);
    an_evening("An evening with 100 pairs and late frames", Console::full_rate, 100, Stamps::late);
    effects_and_noise_on_pairs();
    a_live_hour();
    return 0;
  }

  an_evening("An evening", Console::full_rate);
  an_evening("An evening on a quiet console", Console::quiet);
  an_hour_of_early_gos();
  a_running_light();
  a_wide_band("A wide band", Console::full_rate);
  a_wide_band("A wide band on a quiet console", Console::quiet);
  effects_and_noise();
}

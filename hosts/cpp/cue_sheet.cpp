// Reads a capture from standard input, and prints its cue sheet.
//
//     cue_sheet [SELECTOR | COARSE+FINE | tick=MILLISECONDS]... < capture.txt
//
// Each line is a frame: a time in milliseconds, and then each channel's level from 0 to 255.
// Channels are numbered from 1 here, as they are on a console. `4` marks channel 4 as a selector,
// and `5+6` marks channels 5 and 6 as the coarse and fine bytes of a pair. `tick=22.727` says
// that the console sends a frame every 22.727 ms, and the sheet is then in corrected times.
#include <charconv>
#include <cstdlib>
#include <iomanip>
#include <iostream>
#include <optional>
#include <sstream>

#include "recue.hpp"

using recue::items;

namespace {

int64_t parse_number(const std::string &word, int64_t low, int64_t high) {
  int64_t number = 0;
  auto [end, error] = std::from_chars(word.data(), word.data() + word.size(), number);
  if (error != std::errc() || end != word.data() + word.size() || number < low || number > high) {
    throw std::runtime_error("'" + word + "' isn't a number from " + std::to_string(low) + " to " +
                             std::to_string(high));
  }
  return number;
}

// Reads milliseconds with up to three decimals, and returns microseconds.
int64_t parse_tick(const std::string &word) {
  size_t point = word.find('.');
  std::string whole = word.substr(0, point), decimals = point == std::string::npos ? "0" : word.substr(point + 1);
  bool is_digits = (whole + decimals).find_first_not_of("0123456789") == std::string::npos;
  if (is_digits && !whole.empty() && !decimals.empty() && decimals.size() <= 3) {
    decimals.resize(3, '0');
    int64_t tick = std::strtoll((whole + decimals).c_str(), nullptr, 10);  // This saturates.
    if (1000 <= tick && tick <= 1'000'000) return tick;
  }
  throw std::runtime_error("'" + word + "' isn't a tick from 1 to 1000 ms, with up to three decimals");
}

struct Arguments {
  std::vector<std::string> marks;
  std::optional<int64_t> tick;
};

Arguments parse_arguments(const std::vector<std::string> &words) {
  const std::string prefix = "tick=";
  Arguments arguments;
  for (auto &word : words) {
    if (word.compare(0, prefix.size(), prefix) != 0) arguments.marks.push_back(word);
    else if (arguments.tick) throw std::runtime_error("the tick is given twice");
    else arguments.tick = parse_tick(word.substr(prefix.size()));
  }
  return arguments;
}

void begin_recording(std::optional<recue::Recording> &recording, size_t count, const std::vector<std::string> &marks) {
  auto channel = [count](const std::string &word) { return parse_number(word, 1, count) - 1; };
  std::vector<recue_ChannelKind> kinds(count, recue::fader);
  std::vector<recue_ChannelPair> pairs;
  for (auto &mark : marks) {
    size_t plus = mark.find('+');
    if (plus == std::string::npos) kinds[channel(mark)] = recue::selector;
    else pairs.push_back({channel(mark.substr(0, plus)), channel(mark.substr(plus + 1))});
  }

  try {
    recording.emplace(kinds, pairs);
  } catch (const recue::BadPair &bad) {
    throw recue::BadPair(bad.channel + 1, bad.reason);
  }
}

// The first frame says how many channels there are, so this begins the recording too.
void push_line(std::optional<recue::Recording> &recording, const std::string &line,
               const std::vector<std::string> &marks) {
  std::istringstream words(line);
  std::string word;
  if (!(words >> word)) return;

  int64_t time = parse_number(word, 0, recue_max_time);
  std::vector<uint8_t> levels;
  while (words >> word) levels.push_back(uint8_t(parse_number(word, 0, 255)));

  if (!recording) begin_recording(recording, levels.size(), marks);
  recording->push(time, levels);
}

std::string seconds(int64_t millis) {
  std::ostringstream text;
  text << std::setprecision(15) << millis / 1000.0 << "s";
  return text.str();
}

// Returns what the sheet calls each channel. A pair's coarse channel goes by both of its numbers.
std::vector<std::string> channel_names(const recue_Show &show) {
  std::vector<std::string> names;
  for (size_t channel = 0; channel < show.opening.size; channel++) names.push_back(std::to_string(channel + 1));
  for (auto &pair : items(show.pairs)) names[pair.coarse] += "+" + names[pair.fine];
  return names;
}

void print_parts(const recue_PartList &parts, const std::vector<std::string> &channels, const char *indent) {
  for (auto &part : items(parts)) {
    std::cout << indent;
    if (part.delay > 0) std::cout << "delay " << seconds(part.delay) << ", ";
    if (part.rise == 0 && part.fall == 0) std::cout << "snap:";
    else if (part.rise == part.fall) std::cout << "fade " << seconds(part.rise) << ":";
    else std::cout << "up " << seconds(part.rise) << ", down " << seconds(part.fall) << ":";

    for (auto &target : items(part.targets)) std::cout << " " << channels[target.channel] << "@" << target.level;
    std::cout << "\n";
  }
}

std::string name(const recue_Source &source) {
  return source.kind == recue_Source_cue ? "cue " + std::to_string(source.cue + 1)
                                         : "chase " + std::to_string(source.chase + 1);
}

void print_show(const recue_Show &show) {
  std::cout << "Opening:";
  for (uint8_t level : items(show.opening)) std::cout << " " << int(level);
  std::cout << "\n";

  std::vector<std::string> channels = channel_names(show);
  int number = 0;
  for (auto &cue : items(show.cues)) {
    std::cout << "Cue " << ++number << " at " << seconds(cue.time) << "\n";
    print_parts(cue.parts, channels, "  ");
  }

  number = 0;
  for (auto &chase : items(show.chases)) {
    std::cout << "Chase " << ++number << " at " << seconds(chase.beats.data[0]) << ", for " << chase.beats.size << " steps\n";
    for (auto &step : items(chase.steps)) {
      std::cout << "  Step of " << seconds(step.wait) << "\n";
      print_parts(step.parts, channels, "    ");
    }
  }

  for (auto &each : items(show.interruptions)) {
    std::cout << "At " << seconds(each.time) << ", " << name(each.by) << " interrupts " << name(each.interrupted) << " on:";
    for (int64_t channel : items(each.channels)) std::cout << " " << channels[channel];
    std::cout << "\n";
  }
}

}  // namespace

int main(int argc, char **argv) {
  std::ios::sync_with_stdio(false);
  std::optional<recue::Recording> recording;
  std::string place;
  try {
    auto [marks, tick] = parse_arguments({argv + 1, argv + argc});
    size_t line_number = 0;
    for (std::string line; std::getline(std::cin, line);) {
      place = "line " + std::to_string(++line_number) + ": ";
      push_line(recording, line, marks);
    }

    place.clear();
    if (std::cin.bad()) throw std::runtime_error("can't read the capture");
    if (!recording) throw std::runtime_error("the capture has no frames");
    print_show(*(tick ? recue::Show(*recording, recue::usual_settings, *tick) : recue::Show(*recording)));
    if (!std::cout.flush()) throw std::runtime_error("can't write the cue sheet");
  } catch (const recue::SharedTime &shared) {
    // Frames are numbered from 1 here too.
    std::cerr << "cue_sheet: " << recue::SharedTime(shared.frame + 1).what() << "\n";
    return 1;
  } catch (const std::exception &error) {
    std::cerr << "cue_sheet: " << place << error.what() << "\n";
    return 1;
  }
}

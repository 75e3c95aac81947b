// Reads a capture from standard input, and prints its cue sheet.
//
//     cue_sheet [SELECTOR_CHANNEL...] < capture.txt
//
// Each line is a frame: a time in milliseconds, and then each channel's level from 0 to 255.
// Channels are numbered from 1 here, as they are on a console.
#include <charconv>
#include <iomanip>
#include <iostream>
#include <optional>
#include <sstream>

#include "recue.hpp"

using recue::items;

namespace {

int64_t parse_number(const std::string &word, int64_t low, int64_t high) {
  int64_t number = 0;
  auto [end, error] = std::from_chars(word.data(), word.data() + word.size(), number);
  if (error != std::errc() || end != word.data() + word.size() || number < low || number > high) {
    throw std::runtime_error("'" + word + "' isn't a number from " + std::to_string(low) + " to " +
                             std::to_string(high));
  }
  return number;
}

// The first frame says how many channels there are, so this begins the recording too.
void push_line(std::optional<recue::Recording> &recording, const std::string &line,
               const std::vector<std::string> &selectors) {
  std::istringstream words(line);
  std::string word;
  if (!(words >> word)) return;

  int64_t time = parse_number(word, 0, recue_max_time);
  std::vector<uint8_t> levels;
  while (words >> word) levels.push_back(uint8_t(parse_number(word, 0, 255)));

  if (!recording) {
    std::vector<recue_ChannelKind> kinds(levels.size(), recue::fader);
    for (auto &channel : selectors) kinds[parse_number(channel, 1, levels.size()) - 1] = recue::selector;
    recording.emplace(kinds);
  }
  recording->push(time, levels);
}

std::string seconds(int64_t millis) {
  std::ostringstream text;
  text << std::setprecision(15) << millis / 1000.0 << "s";
  return text.str();
}

void print_parts(const recue_PartList &parts, const char *indent) {
  for (auto &part : items(parts)) {
    std::cout << indent;
    if (part.delay > 0) std::cout << "delay " << seconds(part.delay) << ", ";
    if (part.rise == 0 && part.fall == 0) std::cout << "snap:";
    else if (part.rise == part.fall) std::cout << "fade " << seconds(part.rise) << ":";
    else std::cout << "up " << seconds(part.rise) << ", down " << seconds(part.fall) << ":";

    for (auto &target : items(part.targets)) std::cout << " " << target.channel + 1 << "@" << int(target.level);
    std::cout << "\n";
  }
}

std::string name(const recue_Source &source) {
  return source.kind == recue_Source_cue ? "cue " + std::to_string(source.cue + 1)
                                         : "chase " + std::to_string(source.chase + 1);
}

void print_show(const recue_Show &show) {
  std::cout << "Opening:";
  for (uint8_t level : items(show.opening)) std::cout << " " << int(level);
  std::cout << "\n";

  int number = 0;
  for (auto &cue : items(show.cues)) {
    std::cout << "Cue " << ++number << " at " << seconds(cue.time) << "\n";
    print_parts(cue.parts, "  ");
  }

  number = 0;
  for (auto &chase : items(show.chases)) {
    std::cout << "Chase " << ++number << " at " << seconds(chase.beats.data[0]) << ", for " << chase.beats.size << " steps\n";
    for (auto &step : items(chase.steps)) {
      std::cout << "  Step of " << seconds(step.wait) << "\n";
      print_parts(step.parts, "    ");
    }
  }

  for (auto &each : items(show.interruptions)) {
    std::cout << "At " << seconds(each.time) << ", " << name(each.by) << " interrupts " << name(each.interrupted) << " on:";
    for (int64_t channel : items(each.channels)) std::cout << " " << channel + 1;
    std::cout << "\n";
  }
}

}  // namespace

int main(int argc, char **argv) {
  std::ios::sync_with_stdio(false);
  std::vector<std::string> selectors(argv + 1, argv + argc);
  std::optional<recue::Recording> recording;
  std::string place;
  try {
    size_t line_number = 0;
    for (std::string line; std::getline(std::cin, line);) {
      place = "line " + std::to_string(++line_number) + ": ";
      push_line(recording, line, selectors);
    }

    place.clear();
    if (std::cin.bad()) throw std::runtime_error("can't read the capture");
    if (!recording) throw std::runtime_error("the capture has no frames");
    print_show(*recue::Show(*recording));
    if (!std::cout.flush()) throw std::runtime_error("can't write the cue sheet");
  } catch (const std::exception &error) {
    std::cerr << "cue_sheet: " << place << error.what() << "\n";
    return 1;
  }
}

// The library for C++17. These classes free what they own, and throw recue::Error when a call fails.
// Cues are the plain structs in recue.h. Don't use an object on another thread while it's changing.
#pragma once

#include <cstdint>
#include <stdexcept>
#include <string>
#include <vector>

// Otherwise recue.h gives its types hidden visibility, and GCC warns about any class that holds one.
#ifndef STET_HIDES_NOTHING
#define STET_HIDES_NOTHING
#endif
#include "recue.h"

namespace recue {

struct Error : std::runtime_error {
  using std::runtime_error::runtime_error;
};

// A pair was refused. A program that counts channels from 1 can word the message itself.
struct BadPair : Error {
  BadPair(int64_t channel, const char *reason)
      : Error("channel " + std::to_string(channel) + " " + reason), channel(channel), reason(reason) {}

  int64_t channel;
  const char *reason;
};

// With the tick that was given, two different frames have one time. `frame` is the later, counted from 0.
struct SharedTime : Error {
  explicit SharedTime(int64_t frame)
      : Error("frame " + std::to_string(frame) + " " + reason), frame(frame) {}

  static constexpr const char *reason = "differs from the frame before, but is less than half a tick after it";
  int64_t frame;
};

inline constexpr recue_ChannelKind fader = recue_ChannelKind_fader;
inline constexpr recue_ChannelKind selector = recue_ChannelKind_selector;
inline constexpr recue_Settings usual_settings = {/*tolerance*/ 2, /*settle*/ 250, /*max_delay*/ 1000};

// Lets a `for` loop over one of the library's lists, as in `for (auto &cue : items(show->cues))`.
template <class Item> struct Items {
  Item *first, *last;
  Item *begin() const { return first; }
  Item *end() const { return last; }
};

template <class Item> Items<Item> items(Item *data, size_t size) { return {data, data + size}; }
template <class List> auto items(const List &list) { return items(list.data, list.size); }

namespace detail {

// A call stops if an argument is outside its type's range, or if memory runs out.
inline void throw_if_stopped(recue_TryStatus status) {
  if (status != recue_RETURNED) throw Error(recue_stopped());
}

inline std::string channel(int64_t number) { return "channel " + std::to_string(number); }

[[noreturn]] inline void refuse(const recue_BadPair &bad) {
  if (bad.kind == recue_BadPair_used_twice) throw BadPair(bad.used_twice, "is paired twice");
  if (bad.kind == recue_BadPair_selector) throw BadPair(bad.selector, "is a selector, and can't be paired");
  throw BadPair(bad.unknown_channel, "is paired, but isn't in the frame");
}

[[noreturn]] inline void refuse(const recue_BadTick &bad) {
  if (bad.kind == recue_BadTick_shared_time) throw SharedTime(bad.shared_time);
  if (bad.kind == recue_BadTick_too_late) throw Error("the tick puts a frame's time out of range");
  if (bad.kind == recue_BadTick_out_of_range) throw Error("the tick isn't from 1,000 to 1,000,000 microseconds");
  throw Error("the tick is wrong, since it changes the recording's length by more than 2% plus one tick");
}

[[noreturn]] inline void refuse(recue_RecoveryError error) {
  throw Error(error == recue_RecoveryError_no_frames
                  ? "the recording has no frames"
                  : "the cues failed their check against the recording, which is a bug in recue");
}

struct NoCopies {
  NoCopies() = default;
  NoCopies(const NoCopies &) = delete;
  NoCopies &operator=(const NoCopies &) = delete;
};

}  // namespace detail

class Recording : detail::NoCopies {
 public:
  // Each of `pairs` is a coarse and a fine channel that fade as one value. Both are faders in `kinds`.
  explicit Recording(const std::vector<recue_ChannelKind> &kinds, const std::vector<recue_ChannelPair> &pairs = {}) {
    recue_RecordingOrBadPair result;
    detail::throw_if_stopped(
        recue_try_Recording_with_pairs(nullptr, {kinds.data(), kinds.size()}, {pairs.data(), pairs.size()}, &result));
    if (result.kind == recue_RecordingOrBadPair_failed) detail::refuse(result.failed);
    handle_ = result.ok;
  }
  ~Recording() {
    if (!is_lost_) recue_drop_Recording(&handle_);
  }

  // Adds a frame, at a time in milliseconds. A frame that's refused changes nothing.
  void push(int64_t time, const uint8_t *levels, size_t count) {
    throw_if_lost();
    recue_NothingOrBadFrame result;
    recue_TryStatus status = recue_try_Recording_push(nullptr, &handle_, time, {levels, count}, &result);
    is_lost_ = status != recue_RETURNED;
    detail::throw_if_stopped(status);
    if (result.kind == recue_NothingOrBadFrame_ok) return;

    switch (result.failed) {
      case recue_BadFrame_wrong_channel_count: throw Error("the frame has the wrong number of channels");
      case recue_BadFrame_time_out_of_range: throw Error("the frame's time is out of range");
      case recue_BadFrame_time_not_later: throw Error("the frame isn't later than the one before");
    }
  }
  void push(int64_t time, const std::vector<uint8_t> &levels) { push(time, levels.data(), levels.size()); }

  // Returns each frame's time in milliseconds, as corrected by the console's tick in microseconds.
  std::vector<int64_t> corrected_times(int64_t tick) const {
    struct Times {
      recue_IntList list;
      ~Times() { recue_drop_IntList(&list); }
    };

    throw_if_lost();
    recue_IntListOrBadTick result;
    detail::throw_if_stopped(recue_try_corrected_times(nullptr, &handle_, tick, &result));
    if (result.kind == recue_IntListOrBadTick_failed) detail::refuse(result.failed);
    Times owner{result.ok};
    return {owner.list.data, owner.list.data + owner.list.size};
  }

 private:
  friend class Show;

  void throw_if_lost() const {
    if (is_lost_) throw Error("the recording was lost when memory ran out");
  }

  recue_Recording handle_;
  bool is_lost_ = false;  // A handle can't be used, or even freed, once a call that edits it has stopped.
};

// The cues recovered from a recording. Their times and levels can be edited in place.
class Show : detail::NoCopies {
 public:
  explicit Show(const Recording &recording, const recue_Settings &settings = usual_settings) {
    recording.throw_if_lost();
    recue_ShowOrRecoveryError result;
    detail::throw_if_stopped(recue_try_recover(nullptr, &recording.handle_, &settings, &result));
    if (result.kind == recue_ShowOrRecoveryError_failed) detail::refuse(result.failed);
    show_ = result.ok;
  }

  // Recovers the cues in `recording.corrected_times(tick)`. The console's tick is in microseconds.
  Show(const Recording &recording, const recue_Settings &settings, int64_t tick) {
    recording.throw_if_lost();
    recue_ShowOrBadTickOrRecoveryError result;
    detail::throw_if_stopped(recue_try_recover_with_tick(nullptr, &recording.handle_, &settings, tick, &result));
    if (result.kind == recue_ShowOrBadTickOrRecoveryError_failed) {
      if (result.failed.kind == recue_BadTickOrRecoveryError_BadTick) detail::refuse(result.failed.BadTick);
      detail::refuse(result.failed.RecoveryError);
    }
    show_ = result.ok;
  }
  ~Show() { recue_drop_Show(&show_); }

  const recue_Show &operator*() const { return show_; }
  const recue_Show *operator->() const { return &show_; }

 private:
  recue_Show show_;
};

// Replays a show, which may be recovered, edited or written by hand.
class Player : detail::NoCopies {
 public:
  explicit Player(const recue_Show &show) {
    recue_PlayerOrBadShow result;
    detail::throw_if_stopped(recue_try_Player_new(nullptr, &show, &result));
    if (result.kind == recue_PlayerOrBadShow_failed) {
      const recue_BadShow &bad = result.failed;
      switch (bad.kind) {
        case recue_BadShow_unknown_channel: throw Error("the show has no " + detail::channel(bad.unknown_channel));
        case recue_BadShow_chase_without_steps: throw Error("a chase has no steps");
        case recue_BadShow_bad_pair: detail::refuse(bad.bad_pair);
        case recue_BadShow_fine_channel: throw Error(detail::channel(bad.fine_channel) + " is a pair's fine channel");
        case recue_BadShow_level_too_high: throw Error(detail::channel(bad.level_too_high) + " is sent above 255");
      }
    }
    handle_ = result.ok;
  }
  ~Player() { recue_drop_Player(&handle_); }

  std::vector<uint8_t> frame(int64_t time) const {
    struct Levels {
      recue_U8List list;
      ~Levels() { recue_drop_U8List(&list); }
    };

    recue_U8List list;
    detail::throw_if_stopped(recue_try_Player_frame(nullptr, &handle_, time, &list));
    Levels owner{list};
    return {list.data, list.data + list.size};
  }

 private:
  recue_Player handle_;
};

}  // namespace recue

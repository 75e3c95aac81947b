// Works out which channels are the two bytes of one value.

import ./meaning
import ./show { ChannelPair }

// What a channel's byte is. Each half of a pair holds the other half's channel.
pub type Role = single | coarse(Int) | fine(Int)

// Returns how many of the channel's values make a level, in the tolerance and in other limits.
pub fn Role.level_size(self) -> Int {
  if self is :coarse(_) { 256 } else { 1 }
}

// Why a pair was refused, and for which of its channels.
pub type BadPair = unknown_channel(Int) | used_twice(Size) | selector(Size)

// Returns the role of each of `count` channels.
pub fn find_roles(pairs: [ChannelPair], count: Size) -> List<Role> fails BadPair {
  claim succeeds == meaning.are_sound(pairs, count)
  claim if succeeds {
    result.size == count and every channel, role in result { role == meaning.role(pairs, channel) }
  }

  var roles = List.filled(count, Role.single)
  for at, pair in pairs {
    invariant roles.size == count
      and every channel, role in roles { role == meaning.role(pairs[..at], channel) }

    if not 0 <= pair.coarse < count { fail :unknown_channel(pair.coarse) }
    if not 0 <= pair.fine < count { fail :unknown_channel(pair.fine) }
    if roles[pair.coarse] != :single { fail :used_twice(pair.coarse) }
    if roles[pair.fine] != :single or pair.fine == pair.coarse { fail :used_twice(pair.fine) }

    roles[pair.coarse] = :coarse(pair.fine)
    roles[pair.fine] = :fine(pair.coarse)
  }

  roles
}

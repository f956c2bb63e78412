// The terms that the soundtrack's claims use, and their lemmas.
part of soundtrack

// A knock with this pan is in that ear alone.
spec fn is_in(knock: Knock, ear: Ear) -> Bool {
  knock.pan == if ear == :left { 0.0 } else { 1.0 }
}

// The knock is the note, in its cube's ear and on time. Its grain takes at most a tenth off its
// force.
spec fn sounds(knock: Knock, note: score.Note, ear: Ear, melt: Melt) -> Bool {
  is_in(knock, ear)
    and knock.surface == note.surface
    and 0 <= note.tick <= melt.end
    and identical(knock.at, melt.seconds(note.tick))
    and identical(knock.pitch, starting_pitch(ear) * note.interval / melt.size(note.tick))
    and if 0.1 <= note.force <= 2.0 { 0.89 * note.force <= knock.force <= 1.01 * note.force }
}

// The knocks are the notes, one for one.
spec fn performs(knocks: [Knock], notes: [score.Note], ear: Ear, melt: Melt) -> Bool {
  knocks.size == notes.size and every i, note in notes { sounds(knocks[i], note, ear, melt) }
}

// The knocks are the left part, the right part, and then only the ice machine.
spec fn is_mix(knocks: [Knock], left: [score.Note], right: [score.Note], melt: Melt) -> Bool {
  both = left.size + right.size
  knocks.size >= both
    and performs(knocks[..left.size], left, :left, melt)
    and performs(knocks[left.size..both], right, :right, melt)
    and every knock in knocks[both..] { knock.surface == :machine }
}

// The knock falls between these times, give or take a microsecond of rounding.
spec fn is_between(knock: Knock, start: F64, end: F64) -> Bool {
  start - 1e-6 <= knock.at <= end + 1e-6
}

// The knock is a cube falling in the ice machine, and isn't so faint that it makes no sound.
spec fn is_poured(knock: Knock) -> Bool { knock.surface == :machine and knock.force >= 0.05 }

// The knock comes from the ice machine, in the bar that this leg leaves for a rumble.
spec fn is_rumble_of(knock: Knock, leg: Leg, melt: Melt) -> Bool {
  is_poured(knock)
    and leg.rumble is some(start)
    and 0 <= start <= melt.end - ticks.rumble
    and is_between(knock, melt.seconds(start), melt.seconds(start + ticks.rumble))
}

// Each of these legs' rumbles is heard, and the ice machine is silent otherwise.
spec fn rumbles_with(knocks: [Knock], legs: [Leg], melt: Melt) -> Bool {
  (every leg in legs {
    if leg.rumble is not none {
      any knock in knocks { is_rumble_of(knock, leg, melt) }
    }
  })
    and every knock in knocks {
      if knock.surface == :machine {
        any leg in legs { is_rumble_of(knock, leg, melt) }
      }
    }
}

// The bucket rings in this ear, and in the other it's only heard later and far more softly.
pub spec fn is_won_in(knocks: [Knock], ear: Ear) -> Bool {
  any ring in knocks {
    ring.surface == :bucket and is_in(ring, ear) and every other in knocks {
      if other.surface == :bucket and not is_in(other, ear) {
        other.at - ring.at >= 0.1 and 3.0 * other.force < ring.force
      }
    }
  }
}

// The bucket in this ear is hit no later than this second.
pub spec fn rings_by(knocks: [Knock], ear: Ear, deadline: F64) -> Bool {
  opaque
  every ring in knocks {
    if ring.surface == :bucket and is_in(ring, ear) { ring.at <= deadline }
  }
}

// With this many bytes of samples, a player is two seconds past the second `at` before what's left
// of them fits in a pipe of 1 MiB, and so before there can be any printout.
pub spec fn is_played_early(at: F64, bytes: Int) -> Bool {
  opaque
  0 <= bytes <= 1 << 40 and (at + 2.0) * 176_400.0 <= F64(bytes - 1_048_576)
}

proof fn is_won_in_time(race: Race, tempo: Tempo) {
  require race.finish.at >= 0
  claim Melt(tempo, score.last_tick(race)).seconds(race.finish.at)
    <= latest_ring(race.size(), tempo, race.form)

  latest = latest_finish(race.size(), race.form is not none)
  longer_is_slower(tempo, race.finish.at + ticks.ending, latest + ticks.ending, race.finish.at)
  if race.finish.at < latest {
    ticks_stay_apart(Melt(tempo, latest + ticks.ending), race.finish.at, latest)
  }
}

proof fn one_more_rumble(knocks: [Knock], pour: [Knock], legs: [Leg], leg: Leg, melt: Melt) {
  require rumbles_with(knocks, legs, melt)
  require pour.size > 0, every knock in pour { is_rumble_of(knock, leg, melt) }
  claim rumbles_with(knocks + pour, legs + [leg], melt)
}

// If each part hits the bucket as it should, the mix is won in the ear that gets there first.
proof fn winner_is_heard(
  all: [Knock],
  left: [score.Note],
  right: [score.Note],
  melt: Melt,
  winner: Ear,
  first: Int,
  second: Int,
) {
  require is_mix(all, left, right, melt)
  require first + ticks.eighth <= second
  require score.comes_home(if winner == :left { left } else { right }, first, true)
  require score.comes_home(if winner == :left { right } else { left }, second, false)
  claim is_won_in(all, winner)
  claim every ring in all {
    if ring.surface == :bucket and is_in(ring, winner) { identical(ring.at, melt.seconds(first)) }
  }

  prove 0 <= first and second <= melt.end

  ticks_stay_apart(melt, first, second)
  left_knocks = all[..left.size]
  right_knocks = all[left.size..left.size + right.size]
  bucket_is_heard(
    left_knocks,
    left,
    :left,
    melt,
    if winner == :left { first } else { second },
    winner == :left,
  )
  bucket_is_heard(
    right_knocks,
    right,
    :right,
    melt,
    if winner == :left { second } else { first },
    winner == :right,
  )
  prove any knock in all { is_bucket(knock, winner, melt.seconds(first), true) }
  prove every knock in all {
    if knock.surface == :bucket {
      is_bucket(knock, winner, melt.seconds(first), true)
        or is_bucket(knock, winner.other, melt.seconds(second), false)
    }
  }
}

spec fn is_bucket(knock: Knock, ear: Ear, at: F64, is_winner: Bool) -> Bool {
  knock.surface == :bucket
    and is_in(knock, ear)
    and identical(knock.at, at)
    and if is_winner { 1.0 <= knock.force <= 2.0 } else { 0.0 <= knock.force <= 0.31 }
}

proof fn bucket_is_heard(
  knocks: [Knock],
  notes: [score.Note],
  ear: Ear,
  melt: Melt,
  arrival: Int,
  is_winner: Bool,
) {
  require performs(knocks, notes, ear, melt), score.comes_home(notes, arrival, is_winner)
  require 0 <= arrival <= melt.end
  claim any knock in knocks { is_bucket(knock, ear, melt.seconds(arrival), is_winner) }
  claim every knock in knocks {
    if knock.surface == :bucket { is_bucket(knock, ear, melt.seconds(arrival), is_winner) }
  }
}

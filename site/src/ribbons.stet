// A picture of one second of the mix. Tones that are close in pitch share a ribbon, which swells
// and pinches as they go in and out of step. It's worked out from the tones that are played.
import math { tau }
import ./chord { hertz, in_hertz }
import ./mix { Tone }

// Tones further apart than this are heard as two notes, and not as one that throbs.
const blending_gap = 20 * hertz

// The tones are in order of pitch, and there's at least one.
pub data Ribbon { tones: List<Tone> }

pub fn ribbons(tones: [Tone]) -> List<Ribbon> {
  rising = tones.sorted_by(tone => tone.pitch)
  var found = List<Ribbon>()
  for at, tone in rising {
    if at == 0 or tone.pitch - rising[at - 1].pitch > blending_gap {
      found.push(Ribbon { tones: [] })
    }

    found[found.size - 1].tones.push(tone)
  }

  found
}

pub fn Ribbon.pitch(self) -> Int { @tones.sum(tone => tone.pitch) / @tones.size }

// Fish that share a note in peace differ by far less than this.
pub fn Ribbon.throbs(self) -> Bool { @tones[@tones.size - 1].pitch - @tones[0].pitch >= hertz / 2 }

// How loud the tones are together, this long after they were all in step.
pub fn Ribbon.loudness_at(self, seconds: F64) -> F64 {
  var along = 0.0, across = 0.0
  for tone in @tones {
    phase = tau * in_hertz(tone.pitch - @tones[0].pitch) * seconds
    along += F64(tone.loudness) * phase.cos()
    across += F64(tone.loudness) * phase.sin()
  }

  along.hypot(across)
}

fn tone_at(pitch: Int) -> Tone { Tone { fish: 0, pitch, loudness: 100, pan: 0.0 } }

test "two tones 5 Hz apart cancel five times a second, and a lone tone is steady" {
  [pair, lone] = ribbons([tone_at(330_00), tone_at(266_00), tone_at(261_00)]) else panic("not two")
  expect pair.pitch() == 263_50 and lone.pitch() == 330_00
  for tenth in 0..10 {
    expected = if tenth % 2 == 0 { 200.0 } else { 0.0 }
    expect pair.loudness_at(F64(tenth) / 10.0).is_near(expected, 0.001)
    expect lone.loudness_at(F64(tenth) / 10.0) == 100.0
  }
}

test "a throb counts whether or not the fish can hear each other, but an accent doesn't" {
  expect ribbons([tone_at(261_00), tone_at(264_00)])[0].throbs()
  expect not ribbons([tone_at(263_94), tone_at(264_06)])[0].throbs()
}

import math { tau }
import random
import shading { direction }
import ./picture/climbers
import ./rules/party { rope_size }

// The climbers that the picture is given are listed party by party.
test "a tap finds the party of the nearest climber as drawn, if one is within five cells" {
  set_time_limit(3m)

  seed = each(1, 2, 3)
  var shown = World.new(seed), rng = random.new(seed), misses = 0
  for _ in 0..20 {
    // This stops between two ticks, as a frame does.
    shown.advance(F32(rng.float()) * 5.0)
    drawn = climbers.gather(shown).map(climber => climber.at)
    for _ in 0..100 {
      aside = direction(F32(rng.float()) * tau) * F32(rng.float().powi(3)) * 20.0
      place = drawn[rng.below(drawn.size)] + aside
      distances = drawn.map(at => (at - place).length())
      nearest = distances.min() else panic("nobody is drawn")
      if shown.party_near(place) is some(k) {
        expect nearest <= 5.0 and distances[k * rope_size..][..rope_size].has(nearest)
      } else {
        expect nearest > 5.0
        misses += 1
      }
    }
  }

  expect misses > 20
}

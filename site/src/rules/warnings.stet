// Counts how long each stretch has been blue. It's only for the proof, in world.stet, that none
// sticks without a warning.
import ./flesh { Flesh, blue_point, degree, fastest_cooling }
import ./tongue { Tongue, max_beads }

// The warnings after one more tick. Time in the mouth doesn't count, since nobody can see it there.
pub spec fn counted(warnings: [Int], flesh: Flesh, tongue: Tongue) -> List<Int> {
  require warnings.size == max_beads

  range_list(0, max_beads).map(stretch => {
    if flesh.temperatures[stretch] > 12 * degree {
      0
    } else if tongue.is_out(stretch) {
      warnings[stretch] + 1
    } else {
      warnings[stretch]
    }
  })
}

// Whether each degree that a stretch has lost below the blue point has taken some ticks of warning,
// out of the `ticks` that there have been.
pub spec fn explain_the_cold(warnings: [Int], flesh: Flesh, ticks: Size) -> Bool {
  require warnings.size == max_beads

  every stretch in 0..max_beads {
    0 <= warnings[stretch] <= ticks
      and flesh.temperatures[stretch] > blue_point - fastest_cooling * warnings[stretch]
  }
}

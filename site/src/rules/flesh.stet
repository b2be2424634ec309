// The temperature of each stretch of the tongue.
import ./tongue { max_beads }

// Temperatures are in thousandths of a degree Celsius.
pub const degree = 1000
pub const blood_heat = 38 * degree
pub const blue_point = 12 * degree
pub const freezing_point = 0

pub type Temperature = Int where freezing_point <= it <= blood_heat

// Blue is the warning that a stretch is about to stick.
pub fn is_blue(temperature: Temperature) -> Bool { temperature <= blue_point }

// No stretch cools by more than this in a tick, however many things are chilling it. That's what
// leaves time to see it turn blue.
pub const fastest_cooling = 130

// Stretches are counted from the tip, and include those that are still in the mouth. So each keeps
// its own temperature as the tongue slides in and out.
pub type Flesh { pub readonly temperatures: List<Temperature> }
  claim @temperatures.size == max_beads

pub fn Flesh.new() -> Flesh { Flesh { temperatures: List.filled(max_beads, blood_heat) } }

pub fn Flesh.is_stuck(self) -> Bool { @temperatures.any(it => it <= freezing_point) }

pub fn Flesh.has_blue_stretch(self) -> Bool { is_blue(@coldest()) }

pub fn Flesh.coldest(self) -> Temperature {
  @temperatures.min() else panic("a tongue has stretches")
}

pub spec fn Flesh.has_cooled_gently_from(self, earlier: Flesh) -> Bool {
  every stretch in 0..max_beads {
    @temperatures[stretch] >= earlier.temperatures[stretch] - fastest_cooling
  }
}

// Gives each stretch its heat for one tick. A loss is negative.
pub fn Flesh.exchange_heat(edit self, gains: [Int]) {
  require gains.size == max_beads
  claim @has_cooled_gently_from(old self)

  // A stretch cools only by its own loss, and any gain thaws it.
  claim every stretch in 0..max_beads {
    @temperatures[stretch] >= min((old @temperatures)[stretch] + gains[stretch], blood_heat)
  }

  for stretch in 0..max_beads {
    gain = max(gains[stretch], -fastest_cooling)
    @temperatures[stretch] = (@temperatures[stretch] + gain).clamp(freezing_point, blood_heat)
  }
}

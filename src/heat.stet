// How the heat of one patch of ground changes in one turn.

// A temperature, in thousandths of a degree Celsius.
pub type Heat = Int where -9000 <= it <= 140_000

pub const degree = 1000

// How much of the gap to its own temperature something closes in a turn, in ten-thousandths.
pub type Pull = Int where 0 <= it <= 2000

const air_pull = 60

// The temperature of both the rain and the lake.
const cold_water = 3 * degree

// All that can change the heat.
pub data Causes {
  spring_water: Heat,
  spring: Pull = 0,
  air: Heat,
  rain: Pull = 0,
  lake: Pull = 0,
  digging: Pull = 0,
}

pub fn after_turn(heat: Heat, causes: Causes) -> Heat {
  // Only a spring makes the ground warmer than the air.
  claim result
    <= max(heat, if causes.spring > 0 { max(causes.spring_water, causes.air) } else { causes.air })

  // Heat isn't lost without a cause, or made from nothing.
  claim if heat == causes.air
      and causes == Causes { spring_water: causes.spring_water, air: heat } {
    result == heat
  }

  claim result >= min(heat, min(causes.air, cold_water))

  // The causes account for the whole change, apart from rounding of less than 0.004°.
  claim -40_000 < 10_000 * (result - heat) - pull_on(heat, causes) < 40_000

  heat
    + share(max(causes.spring_water - heat, 0), causes.spring)
    + share(causes.air - heat, air_pull)
    - share(max(heat - cold_water, 0), causes.rain)
    - share(max(heat - cold_water, 0), causes.lake)
    - share(max(heat - causes.air, 0), causes.digging)
}

// Each cause's pull times the gap that it's closing, added up with no rounding.
spec fn pull_on(heat: Heat, causes: Causes) -> Int {
  spring = if heat < causes.spring_water { causes.spring } else { 0 }
  water = if heat > 3000 { causes.rain + causes.lake } else { 0 }
  air = air_pull + if heat > causes.air { causes.digging } else { 0 }
  spring * (causes.spring_water - heat) + water * (3000 - heat) + air * (causes.air - heat)
}

fn share(gap: Int, pull: Pull) -> Int { gap * pull / 10_000 }

// More rain, more lake or more digging never leaves the ground warmer.
pub proof fn cooling_never_warms(heat: Heat, mild: Causes, harsh: Causes) {
  require harsh == Causes { ..mild, rain: harsh.rain, lake: harsh.lake, digging: harsh.digging }
  require harsh.rain >= mild.rain, harsh.lake >= mild.lake, harsh.digging >= mild.digging

  claim after_turn(heat, harsh) <= after_turn(heat, mild)
}

// Nor does it on any later turn, beyond rounding: ground that's at most 0.004° warmer than it would
// otherwise have been is still so a turn later.
pub proof fn cooling_never_rebounds(cooled: Heat, spared: Heat, mild: Causes, harsh: Causes) {
  require harsh == Causes { ..mild, rain: harsh.rain, lake: harsh.lake, digging: harsh.digging }
  require harsh.rain >= mild.rain, harsh.lake >= mild.lake, harsh.digging >= mild.digging
  require cooled <= spared + 4

  claim after_turn(cooled, harsh) <= after_turn(spared, mild) + 4

  cooling_never_warms(cooled, mild, harsh)
}

// A stronger spring, or hotter water in it, never leaves the ground colder.
pub proof fn springs_never_cool(heat: Heat, weak: Causes, strong: Causes) {
  require strong == Causes { ..weak, spring: strong.spring, spring_water: strong.spring_water }
  require strong.spring >= weak.spring, strong.spring_water >= weak.spring_water

  claim after_turn(heat, strong) >= after_turn(heat, weak)
}

// As in "93.4°", to the nearest tenth of a degree.
pub fn text(heat: Heat) -> Text {
  claim result.size <= 7

  tenths = (heat.abs() + 50) / 100
  sign = if heat < 0 and tenths > 0 { "-" } else { "" }
  "{sign}{tenths / 10}.{tenths % 10}°"
}

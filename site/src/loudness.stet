// How loud each of the sofa's sounds is, from 0 to 1.
import ./physics/air { Air }

pub data Loudness { rustle: F64 = 0.0, motor: F64 = 0.0, sigh: F64 = 0.0 }

// physics/rustle.stet has already decided the rustle.
pub fn loudness_of(air: Air, rustle: F64) -> Loudness {
  Loudness {
    rustle,
    motor: if air.is_pumping and air.vacuum < 1.0 { 1.0 } else { 0.0 },
    sigh: if air.is_pumping { 0.0 } else { air.vacuum.sqrt() },
  }
}

test "a sofa that's lying still is silent, whether it's soft or locked" {
  expect loudness_of(Air {}, 0.0) == Loudness {}
  expect loudness_of(Air { is_pumping: true, vacuum: 1.0 }, 0.0) == Loudness {}
}

expect loudness_of(Air { is_pumping: true, vacuum: 0.25 }, 0.0) == Loudness { motor: 1.0 }
expect loudness_of(Air { vacuum: 0.25 }, 1.0) == Loudness { rustle: 1.0, sigh: 0.5 }

// The asteroids. They're made up from a fixed seed, so that everyone sees the same ones, but their
// families and the ranges of their orbits follow real ones.
import random { Rng }
import ../space/orbit { Orbit }

// A family's orbits have an axis, and a least distance from the sun, in these ranges of au.
pub table Family | label: Str     | weight: F64 | axis: (F64, F64) | nearest: (F64, F64) {
  aten           | "Aten"         | 12.0        | (0.75, 0.99)     | (0.5, 0.9)
  apollo         | "Apollo"       | 33.0        | (1.02, 2.2)      | (0.6, 1.0)
  amor           | "Amor"         | 25.0        | (1.15, 2.3)      | (1.02, 1.3)
  mars_crosser   | "Mars-crosser" | 12.0        | (1.7, 2.4)       | (1.3, 1.66)
  main_belt      | "Main belt"    | 18.0        | (2.2, 2.9)       | (1.9, 2.6)
}

pub table Makeup | label: Str | weight: F64 {
  stony          | "Stony"    | 50.0
  carbon         | "Carbon"   | 36.0
  metal          | "Metal"    | 14.0
}

pub data Asteroid {
  key id: Int,
  name: Text,
  family: Family,
  makeup: Makeup,
  meters_across: Int,
  orbit: Orbit,
}

// An asteroid's id is its position here.
pub const asteroids: List<Asteroid> = invent(2028)

const name_starts = "Ald Bren Cal Dor Elm Fen Gal Hes Isk Jor Kes Lum Mir Nov Orr Pell Quill Ros Sab Tal Ulm Vesp Wyn Zeph"
const name_ends = "a ara ane eth ia ion is ix o ora os une us yra ella ide ina umi ano ette"

fn invent(seed: Int) -> List<Asteroid> {
  claim every position, asteroid in result { asteroid.id == position }

  var rng = random.new(seed)
  var names = List<Text>()
  for start in name_starts.words() {
    for end in name_ends.words() { names.push("{start}{end}") }
  }

  rng.shuffle(edit names)
  List.filled_by(names.size, id => invent_one(edit rng, id, names[id]))
}

fn invent_one(edit rng: Rng, id: Int, name: Str) -> Asteroid {
  family = Family.all[pick(edit rng, Family.all.map(it => it.weight))]
  makeup = Makeup.all[pick(edit rng, Makeup.all.map(it => it.weight))]
  orbit = invent_orbit(edit rng, family)

  // Among those that keep far away, only the larger would have been discovered.
  meters = 40.0 * 30.0.pow(rng.float()) * max(orbit.nearest(), 1.0).powi(3)
  Asteroid { id, name, family, makeup, meters_across: (meters / 10.0).to_int_clamped() * 10, orbit }
}

fn invent_orbit(edit rng: Rng, family: Family) -> Orbit {
  axis = within(edit rng, family.axis)

  // No orbit is quite a circle, and one that's smaller than Earth's is stretched enough to cross
  // it.
  roundest = min(axis * 0.96, 2.0 * axis - 1.0)
  nearest = within(edit rng, (family.nearest.0, min(family.nearest.1, roundest)))

  Orbit {
    axis,
    eccentricity: 1.0 - nearest / axis,
    inclination: 0.3 + min(rng.normal().abs() * 10.0, 35.0),
    node: rng.float() * 360.0,
    perihelion_angle: rng.float() * 360.0,
    phase: rng.float() * 360.0,
  }
}

fn pick(edit rng: Rng, weights: [F64]) -> Int {
  rng.weighted(weights) else panic("the weights are positive")
}

fn within(edit rng: Rng, range: (F64, F64)) -> F64 { range.0 + (range.1 - range.0) * rng.float() }

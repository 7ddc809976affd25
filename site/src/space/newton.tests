// A slow, plain model of flight for tests to compare with. It knows only Newton's law of gravity.
import ./orbit { State, Vector }

fn pull(position: Vector) -> Vector { position * (-1.32712440018e11 / position.length().powi(3)) }

// Steps through the flight by the Runge-Kutta method. A pass near the sun needs more steps.
pub fn fly(start: State, days: Int, steps_a_day: Int = 8) -> State {
  step = 86_400.0 / F64(steps_a_day)
  var position = start.position, velocity = start.velocity
  for _ in 0..days * steps_a_day {
    (v1, a1) = (velocity, pull(position))
    (v2, a2) = (velocity + a1 * (step / 2.0), pull(position + v1 * (step / 2.0)))
    (v3, a3) = (velocity + a2 * (step / 2.0), pull(position + v2 * (step / 2.0)))
    (v4, a4) = (velocity + a3 * step, pull(position + v3 * step))
    position += (v1 + v2 * 2.0 + v3 * 2.0 + v4) * (step / 6.0)
    velocity += (a1 + a2 * 2.0 + a3 * 2.0 + a4) * (step / 6.0)
  }

  State { position, velocity }
}

// Whether two states agree to a kilometer, and to a millimeter a second.
pub fn agree(a: State, b: State) -> Bool {
  (a.position - b.position).length() < 1.0 and (a.velocity - b.velocity).length() < 1e-6
}

// Free fall as a resident would work it out, in small steps, with a centrifugal and a Coriolis
// force. It shares no code with flight.stet, which has no forces at all, so each checks the other.
import ./vector { Vector }

const turn_rate = 0.41887902047863906
const step = 0.0005

pub data Body { position: Vector, velocity: Vector, age: F64 = 0.0 }

fn acceleration(position: Vector, velocity: Vector) -> Vector {
  coriolis = Vector { x: velocity.y, y: -velocity.x } * (2.0 * turn_rate)
  position * (turn_rate * turn_rate) + coriolis
}

fn stepped(body: Body) -> Body {
  position = body.position + body.velocity * (step / 2.0)
  velocity = body.velocity + acceleration(body.position, body.velocity) * (step / 2.0)
  Body {
    position: body.position + velocity * step,
    velocity: body.velocity + acceleration(position, velocity) * step,
    age: body.age + step,
  }
}

// Follows a body until it's this far from the axis and still heading out, or for a minute.
pub fn fall(position: Vector, velocity: Vector, to_radius: F64) -> Body {
  var body = stepped(Body { position, velocity })
  while body.age < 60.0 and (body.position.length() < to_radius or is_rising(body)) {
    body = stepped(body)
  }

  body
}

fn is_rising(body: Body) -> Bool { body.position.dot(body.velocity) < 0.0 }

// Where a body is in town after this many seconds.
pub fn after(position: Vector, velocity: Vector, seconds: F64) -> Vector {
  var body = Body { position, velocity }
  while body.age < seconds - step / 2.0 { body = stepped(body) }
  body.position
}

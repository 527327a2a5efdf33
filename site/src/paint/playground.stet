// The swings, the game of catch and the paper moon.
import ../rules/drum
import ../rules/games { games_street }
import ../rules/ring { Spot }
import ../rules/streets
import ../rules/swing { bar_height, swing_spot, swing_street }
import ../rules/visit { Visit }
import ./easel { Easel }
import ./people { Pose }
import ./trails { Trail }

const swing_depth = streets.road_depth(swing_street) + 11.5
const games_depth = streets.road_depth(games_street)

pub fn paint_swings(easel: Easel, seconds: F64) {
  middle = drum.angle_of(swing_spot)
  easel.use_pixels()
  easel.ground(
    "#f3dc9c",
    swing_depth - 9.0,
    swing_depth + 9.5,
    from: middle - 0.13,
    to: middle + 0.13,
  )
  spots = [swing_spot - 3_400, swing_spot + 3_400]
  for spot in spots { paint_track(easel, spot) }
  if easel.stand(middle, swing_depth, 16.0) is some(prop) {
    prop.line("#b04a3c", 0.45, [
      (-7.6, 0.5),
      (-5.2, bar_height + 0.2),
      (5.2, bar_height + 0.2),
      (7.6, 0.5),
    ])
  }

  for i, spot in spots {
    paint_swing(easel, spot, seconds + F64(i) * swing.period * 0.4, i)
  }
}

// The figure of eight that the seat's shadow makes in the sand.
fn paint_track(easel: Easel, spot: Spot) {
  easel.use_pixels(opacity: easel.opacity_at(swing_depth - swing.rope_length))
  easel.stroke(
    "#b9803c",
    0.22 * easel.lens.scale_at(swing_depth),
    () => for i in 0..=48 {
      seat = swing.seat_at(swing.period * F64(i) / 48.0)
      below = drum.point_at(drum.angle_of(spot) + drum.angle_to(seat.across()), 0.0)
      easel.trace_to(below, swing_depth + seat.z)
    },
  )
}

fn paint_swing(easel: Easel, spot: Spot, seconds: F64, child: Int) {
  (seat, angle) = (swing.seat_at(seconds), drum.angle_of(spot))
  depth = swing_depth + seat.z
  if easel.stand(angle + drum.angle_to(seat.across()), depth, 2.0) is some(prop) {
    prop.shadow(0.9)
  }

  easel.use_pixels(opacity: easel.opacity_at(min(depth, swing_depth)))
  easel.stroke("#5a4030", 0.13 * easel.lens.scale_at(depth), () => {
    easel.trace_to(swing.pivot.across().turned(angle), swing_depth)
    easel.trace_to(seat.across().turned(angle), depth)
  })

  lean = (seat.x / swing.rope_length).asin()
  prop = easel.hang(seat.across().turned(angle), angle + lean, depth, 3.0) else return
  prop.oval("#34304a", 0.0, 0.0, 0.7, 0.2)
  people.paint_person(prop, people.outfit(child), Pose { arms_out: 0.6 })
}

pub fn paint_catch(easel: Easel, visit: Visit) {
  depth = games_depth + 4.0
  for i, spot in games.players {
    prop = easel.stand(drum.angle_of(spot), depth, 3.0) else continue
    people.paint_person(prop, people.outfit(i + 2), Pose { facing: 1.0 - 2.0 * F64(i) })
  }

  // The last throw's trail stays, so that the two can be compared.
  (flight, age) = games.ball_at(visit.seconds)
  (last_flight, _) = games.ball_at(visit.seconds + games.throw_seconds)
  last = Trail {
    flight: last_flight,
    flown: games.throw_seconds,
    now: age + games.throw_seconds,
    depth,
  }

  easel.use_pixels(opacity: 0.5 * easel.opacity_at(depth))
  trails.paint_trail(easel, last, visit.view.camera.stillness, "#fff", 2.0)
  easel.use_pixels(opacity: easel.opacity_at(depth))
  trails.paint_trail(
    easel,
    Trail { flight, flown: age, now: age, depth },
    visit.view.camera.stillness,
    "#fff",
    2.0,
  )
  prop = easel.hang(flight.in_town(age), 0.0, depth, 1.0) else return
  prop.disc("#fff", 0.0, 0.0, 0.6)
  prop.disc("#7a3fd1", 0.0, 0.0, 0.48)
}

pub fn paint_moon(easel: Easel, visit: Visit) {
  depth = games_depth - 1.8
  if easel.opacity_at(depth) == 0.0 { return }
  trail = Trail { flight: games.moon_from(visit.seconds - 2.0), flown: 2.0, now: 2.0, depth }
  easel.use_pixels(opacity: 0.7 * easel.opacity_at(depth))
  trails.paint_trail(easel, trail, visit.view.camera.stillness, "#fff3c4", 2.0)
  moon = games.moon_from(visit.seconds).start
  prop = easel.hang(moon, drum.angle_to(moon), depth, 3.0) else return
  prop.disc("#fff3c466", 0.0, 0.0, 2.3)
  prop.disc("#fff3c4", 0.0, 0.0, 1.5)
  for (x, y, size) in [(-0.5, 0.5, 0.35), (0.6, 0.1, 0.25), (-0.1, -0.7, 0.3)] {
    prop.disc("#ecd58f", x, y, size)
  }
}

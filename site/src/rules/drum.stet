// The drum's size and spin. It's 360 meters round and turns in 15 seconds, so the ground moves at
// 24 meters a second, and things there weigh about what they do on Earth.
import math { pi, tau }
import ./ring { Spot, lap_length }
import ./vector { Vector }

pub const radius = 360.0 / tau
pub const seconds_per_turn = 15.0

// In radians a second.
pub const spin = tau / seconds_per_turn

pub fn meters(millimeters: Int) -> F64 { F64(millimeters) / 1000.0 }

// Angles start at the bottom of the drum, and grow with the spin.
pub fn angle_of(spot: Spot) -> F64 { meters(spot) / radius }

// The same direction, as an angle of at most half a turn either way.
pub fn shortest(angle: F64) -> F64 { (angle + pi).floor_mod(tau) - pi }

pub fn point_at(angle: F64, height: F64) -> Vector { Vector { y: height - radius }.turned(angle) }
pub fn point_above(spot: Spot, height: F64) -> Vector { point_at(angle_of(spot), height) }

pub fn angle_to(point: Vector) -> F64 { point.x.atan2(-point.y) }
pub fn height_of(point: Vector) -> F64 { radius - point.length() }

pub fn spot_below(point: Vector) -> Spot {
  millimeters = (angle_to(point) * radius * 1000.0).round()
  ring.along(0, millimeters.to_int_clamped(-lap_length, lap_length))
}

// How fast a fixed part of the town is moving, as seen from outside.
pub fn velocity_at(point: Vector) -> Vector { Vector { x: -spin * point.y, y: spin * point.x } }

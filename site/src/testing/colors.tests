// The colors that tests look for on the canvas. They're written out apart from the code that paints
// them, so that a slip there shows.

// Red, green and blue.
pub type Color = (Int, Int, Int)

pub const white = (255, 255, 255)
pub const cream = (255, 250, 240)
pub const ink = (47, 42, 58)

// The visitor, and her lift.
pub const hat_yellow = (255, 212, 94)
pub const skin_brown = (185, 121, 79)
pub const coat_red = (226, 67, 47)
pub const legs_gray = (52, 48, 74)
pub const lift_glass = (216, 241, 251)

// Her apples, and the ring round a pinned house.
pub const apple_red = (226, 53, 42)
pub const hazy_apple_red = (225, 81, 73)
pub const trail_yellow = (255, 212, 94)
pub const pin_red = (194, 64, 42)

// The cascades, and the trails that they have from outside.
pub const basin_blue = (47, 159, 224)
pub const basket_red = (216, 56, 44)
pub const foam_white = (242, 252, 255)
pub const drop_trail_blue = (143, 230, 255)
pub const windfall_trail_pink = (255, 176, 156)

// What the cascades come out of.
pub const marble_white = (233, 226, 211)
pub const copper_green = (74, 165, 160)
pub const bark_brown = (122, 82, 56)

// The playground, and the cut edge of the ground.
pub const ball_purple = (122, 63, 209)
pub const moon_cream = (255, 243, 196)
pub const seat_gray = (52, 48, 74)
pub const rope_brown = (90, 64, 48)
pub const track_brown = (185, 128, 60)
pub const soil_brown = (107, 74, 56)

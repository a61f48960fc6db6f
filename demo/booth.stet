// Stands in for a booth's camera, by drawing a customer in front of a wall.

import retake { Color, Guide, Point }

// Something that went wrong with a shot.
pub type Mishap =
  | glasses_glare
  | shiny_forehead
  | close_to_lamp
  | turned_from_lamp
  | hair_over_face
  | close_to_wall
  | yellow_lamp
  | wall_lamp_out

pub data Shot {
  width: Int,
  height: Int,
  skin: Color,
  mishaps: List<Mishap> = [],
  has_hair: Bool = true,                // The hair is long, and hides the ears.
  shift: Point = Point { x: 0, y: 0 },  // How far the head is from its usual place.
  backdrop: Color = white_wall,
  is_seated: Bool = true,
}

pub const white_wall = hex_color(0xf4f4f2)
pub const blue_backdrop = hex_color(0x4682d7)

// The ten tones of the Monk Skin Tone Scale, from the lightest to the darkest.
pub const skin_tones: List<Color> = [
  0xf6ede4, 0xf3e7db, 0xf7ead0, 0xeadaba, 0xd7bd96, 0xa07e56, 0x825c43, 0x604134, 0x3a312a,
  0x292420,
].map(hex_color)

pub fn Shot.guide(self) -> Guide {
  center = Point { x: @width / 2 + @shift.x, y: @height * 9 / 20 + @shift.y }
  radius_x = @width * 3 / 10
  eye_offset = radius_x * 2 / 5
  Guide {
    head_center: center,
    head_radius_x: radius_x,
    head_radius_y: @height * 3 / 10,
    eyes: [
      Point { ..center, x: center.x - eye_offset },
      Point { ..center, x: center.x + eye_offset },
    ],
  }
}

// The same booth, with nobody in it and its lamps working.
pub fn Shot.emptied(self) -> Shot { Shot { ..self, mishaps: [], is_seated: false } }

pub fn Shot.rgb(self) -> List<u8> {
  guide = @guide()
  var rgb = List<u8>()
  for y in 0..@height {
    for x in 0..@width {
      spot = Spot {
        x: F64(x - guide.head_center.x) / F64(guide.head_radius_x),
        y: F64(y - guide.head_center.y) / F64(guide.head_radius_y),
      }

      var color = @person_at(spot) else @wall_at(spot)
      if @mishaps.has(:yellow_lamp) { color.blue = scaled(color.blue, 0.75) }
      rgb.extend([color.red, color.green, color.blue])
    }
  }

  rgb
}

// A place in the picture, measured from the head's center in units of its radii.
data Spot { x: F64, y: F64 }

// Returns 0 at an oval's center, and 1 on its edge.
fn Spot.distance(self, x: F64, y: F64, radius_x: F64, radius_y: F64) -> F64 {
  (((@x - x) / radius_x).powi(2) + ((@y - y) / radius_y).powi(2)).sqrt()
}

fn Shot.wall_at(self, spot: Spot) -> Color {
  var light = 1.0 - 0.02 * spot.distance(0.0, 0.0, 1.0, 1.0)
  if @mishaps.has(:wall_lamp_out) { light *= 0.55 }
  if @mishaps.has(:close_to_wall) {
    light *= (spot.distance(0.5, 0.25, 1.1, 1.1) * 2.0 - 1.2).clamp(0.6, 1.0)
  }

  lit(@backdrop, light)
}

fn Shot.person_at(self, spot: Spot) -> Color? {
  if not @is_seated { return none }
  if spot.distance(0.0, 0.0, 0.95, 1.0) < 1.0 and spot.y > 0.3 * spot.x * spot.x - 0.62 {
    return @face_at(spot)
  }

  if spot.x.abs() < 0.4 and spot.y > 0.0 and spot.distance(0.0, 1.0, 0.45, 0.4) < 1.0 {
    return lit(@skin, 0.7)
  }

  if spot.distance(0.0, 1.9, 1.7, 0.8) < 1.0 { return hex_color(0x28405c) }
  if not @has_hair {
    is_ear = Spot { ..spot, x: spot.x.abs() }.distance(1.05, 0.1, 0.15, 0.33) < 1.0
    return if is_ear or spot.distance(0.0, 0.0, 1.0, 1.0) < 1.0 { @skin } else { none }
  }

  if spot.distance(0.0, 0.0, 1.1, 1.08) < 1.0 { return hex_color(0x181412) }
  if spot.x.abs() < 1.1 and 0.0 < spot.y < 1.4 { return hex_color(0x181412) }
  none
}

fn Shot.face_at(self, spot: Spot) -> Color {
  if @mishaps.has(:hair_over_face) and spot.x < -0.25 - 0.4 * spot.y { return hex_color(0x050404) }
  if @mishaps.has(:shiny_forehead) and spot.distance(0.1, -0.36, 0.3, 0.09) < 1.0 {
    return hex_color(0xfaf8f5)
  }

  mirrored = Spot { ..spot, x: spot.x.abs() }
  lens = mirrored.distance(0.4, 0.0, 0.3, 0.17)
  if @mishaps.has(:glasses_glare) and lens < 1.0 and (mirrored.x - 0.45 + spot.y).abs() < 0.09 {
    return hex_color(0xfcfdff)
  }

  is_bridge = mirrored.x < 0.1 and spot.y.abs() < 0.012
  if 1.0 <= lens < 1.12 or is_bridge { return hex_color(0x505058) }
  if mirrored.distance(0.4, 0.0, 0.065, 0.05) < 1.0 { return hex_color(0x060404) }
  if mirrored.distance(0.4, 0.0, 0.16, 0.055) < 1.0 { return hex_color(0xb8b0a6) }
  if mirrored.distance(0.08, 0.32, 0.045, 0.02) < 1.0 { return lit(@skin, 0.15) }
  if spot.distance(0.0, 0.56, 0.26, 0.05) < 1.0 { return lit(@skin, 0.55) }

  var lamp = if @mishaps.has(:close_to_lamp) { 1.3 } else { 1.0 }
  if @mishaps.has(:turned_from_lamp) { lamp *= (spot.x + 1.0).clamp(0.0, 1.0).powi(4) }
  lit(@skin, lamp * (1.0 - 0.3 * spot.distance(0.0, 0.0, 1.0, 1.0).powi(2)))
}

fn hex_color(hex: Int) -> Color {
  Color { red: u8(hex >> 16), green: u8.wrap(hex >> 8), blue: u8.wrap(hex) }
}

fn lit(color: Color, light: F64) -> Color {
  Color {
    red: scaled(color.red, light),
    green: scaled(color.green, light),
    blue: scaled(color.blue, light),
  }
}

// A camera's channel clips at 255.
fn scaled(channel: u8, light: F64) -> u8 { u8((F64(channel) * light).to_int_clamped(0, 255)) }

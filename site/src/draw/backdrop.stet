// Everything that the corals are drawn over: the sky, the sea and the ground.
import graphics { Grid }
import shading { Rgb, Vec2, black, fract, mix, smoothstep, vec2 }
import ../rules/exposure
import ../rules/section
import ../sim/island
import ../sim/world { World }
import ./rock
import ./scene { Scene }
import ./sky
import ./tiles { Tiles }
import ./water

// One column of the section. `surf` is at the sea's surface, and it's `breaking` wherever it loses
// strength. `silt` is how far the bed stands above the rock, and `top` is the height of the highest
// solid thing.
pub data Profile { surf: F32 = 0, breaking: F32 = 0, silt: F32 = 0, top: F32 = 0 }
pub Profile is vector

fn Profile.waves(self) -> water.Waves { water.Waves { strength: @surf, breaking: @breaking } }

pub type Backdrop { profiles: Grid<Profile> }

pub fn Backdrop.new() -> Backdrop {
  Backdrop { profiles: Grid.filled(section.width, 1, Profile {}) }
}

pub fn Backdrop.update(edit self, world: World) {
  reef = world.reef
  surf =
    List.filled_by(section.width, x => F32(exposure.open_sea(reef.ground, reef.sea_level, x)) / 100)
  profiles = List.filled_by(section.width, x => Profile {
    surf: surf[x],
    breaking: smoothstep(0.02, 0.25, (surf.get(x + 12) else 1) - surf[max(x - 8, 0)])
      * smoothstep(0, 0.4, surf[x]),
    silt: silt_thickness(world, x),
    top: F32(reef.ground.tops[x]),
  })

  @profiles.cells.write(0, profiles)
}

const bedrock = List.filled_by(section.width, x => island.bedrock(x))

// The bed rises in whole cells, so this averages a few columns to smooth out the steps.
fn silt_thickness(world: World, x: Int) -> F32 {
  var sum = 0
  for offset in -2..=2 {
    column = (x + offset).clamp(0, section.width - 1)
    sum += (world.bed.levels[column] - bedrock[column]) * (3 - offset.abs())
  }

  F32(sum) / 9
}

pub fn Backdrop.profile(self, x: F32) -> Profile {
  @profiles.sample(vec2(x / F32(section.width), 0.5), (a, b, t) => a + (b - a) * t)
}

// How much of the pixel at this place lies between the bed and the waves.
pub fn Backdrop.open_water(self, scene: Scene, at: Vec2) -> F32 {
  scene.coverage(
    max(@under_bed(at), at.y - water.surface_height(scene, at.x, @profile(at.x).waves()))
  )
}

pub fn Backdrop.under_bed(self, at: Vec2) -> F32 {
  island.rock_height(at.x) + @profile(at.x).silt - at.y
}

// Water is darker under whatever overhangs it. Jittering the samples blurs the shadow's edge.
fn Backdrop.daylight(self, at: Vec2) -> F32 {
  jitter = fract(at.y * 7.3 + at.x * 3.1)
  var shadow: F32 = 0
  for k in 0..5 {
    under_top = @profile(at.x + (F32(k) - 2.5 + jitter) * 2).top - at.y
    shadow += smoothstep(0, 8, under_top)
  }

  1 - shadow * 0.08
}

// Turns a depth that's measured straight down into one that's square to the bank, which keeps a
// steep edge smooth. Deep inside, the slope far above counts for less.
fn Backdrop.square_to_bank(self, x: F32, depth: F32) -> F32 {
  steepness = vec2(1, @profile(x + 0.5).silt - @profile(x - 0.5).silt).length()
  depth / mix(steepness, min(steepness, 2), smoothstep(4, 30, depth))
}

pub fn Backdrop.color_at(self, scene: Scene, tiles: Tiles, at: Vec2) -> Rgb {
  profile = @profile(at.x)
  under_rock = island.rock_height(at.x) - at.y
  under_bed = max(@square_to_bank(at.x, under_rock + profile.silt), under_rock)
  (in_rock, in_ground) = (scene.coverage(-under_rock), scene.coverage(-under_bed))
  in_water = scene.coverage(at.y - water.surface_height(scene, at.x, profile.waves()))

  // A layer is skipped wherever a nearer one hides it.
  var open = black, ground = black
  if in_ground < 1 and in_water < 1 { open = sky.color_at(scene, at) }
  if in_ground < 1 and in_water > 0 {
    open = open.mix(water.color_at(scene, at, profile.waves()) * @daylight(at), in_water)
  }

  if in_ground > 0 and in_rock < 1 { ground = rock.silt_color(at, under_bed, tiles.year_at(at)) }
  if in_rock > 0 {
    ground = ground.mix(rock.color_at(at, under_rock), in_rock / in_ground)
  }

  open.mix(scene.submerge(ground, at), in_ground)
}

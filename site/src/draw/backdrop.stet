// Everything that the corals are drawn over: the sky, the sea and the ground.
import graphics { Grid }
import shading { Rgb, Vec2, vec2 }
import ../rules/exposure
import ../rules/section
import ../sim/island
import ../sim/world { World }
import ./rock
import ./scene { Scene }
import ./sky
import ./water

// One column of the section. `surf` is at the sea's surface, from 0 to 1.
pub data Profile { surf: F32 = 0 }
pub Profile is vector

pub type Backdrop { profiles: Grid<Profile> }

pub fn Backdrop.new() -> Backdrop {
  Backdrop { profiles: Grid.filled(section.width, 1, Profile {}) }
}

pub fn Backdrop.update(edit self, world: World) {
  reef = world.reef
  profiles = List.filled_by(section.width, x => Profile {
    surf: F32(exposure.open_sea(reef.ground, reef.sea_level, x)) / 100,
  })

  @profiles.cells.write(0, profiles)
}

pub fn Backdrop.profile(self, x: F32) -> Profile {
  @profiles.sample(vec2(x / F32(section.width), 0.5), (a, b, t) => a + (b - a) * t)
}

pub fn Backdrop.color_at(self, scene: Scene, at: Vec2) -> Rgb {
  profile = @profile(at.x)
  under_rock = island.rock_height(at.x) - at.y
  in_rock = scene.coverage(-under_rock)
  in_water = scene.coverage(at.y - water.surface_height(scene, at.x, profile.surf))

  // A layer is skipped wherever a nearer one hides it.
  var color = shading.black
  if in_rock < 1 and in_water < 1 { color = sky.color_at(scene, at) }
  if in_rock < 1 and in_water > 0 {
    color = color.mix(water.color_at(scene, at, profile.surf), in_water)
  }

  if in_rock > 0 {
    color = color.mix(scene.submerge(rock.color_at(at, under_rock), at), in_rock)
  }

  color
}

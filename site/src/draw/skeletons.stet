// Draws every coral that has ever lived.
import gpu
import graphics { RenderPass }
import shading { Rgb, Vec2, mix, random, srgb }
import ../rules/kinds { Kind }
import ../sim/shapes { Segment }
import ../sim/world { World }
import ./buds
import ./domes
import ./lenses { AgeScale, Lens }
import ./limbs
import ./scene { Scene }
import ./tiles { Tiles }

// How one colony looks. `life` fades from 1 to 0 after it dies.
pub data Look {
  id: i32,
  kind: Kind,
  origin: Vec2,
  size: F32,
  life: F32,
  color: Rgb,
  tip_color: Rgb,
}

// Each kind keeps to its own part of the spectrum, so that its zones show in the cliff.
table hues(kind: Kind) -> [u32; 4] {
  :branching => [0xff7a5c, 0xff4f6e, 0xf53d9a, 0xff8fc0]
  :domed     => [0xf2802a, 0xffb52e, 0xe8d23c, 0x7cc84a]
  :plate     => [0xb45cf0, 0x8468ff, 0x4f8dff, 0x35d0d8]
}

pub fn color_of(kind: Kind) -> Rgb { srgb(hues(kind)[1]) }

fn Look.new(world: World, id: Size) -> Look {
  colony = world.reef.colonies[id]
  (choices, pick) = (hues(colony.kind), (random(2 * id) * 3).to_int_clamped(0, 2))
  color = srgb(choices[pick]).mix(srgb(choices[pick + 1]), random(2 * id + 1))
  Look {
    id: i32(id),
    kind: colony.kind,
    origin: shapes.center_of(colony.origin),
    size: F32(world.corals.sizes[id].count()),
    life: life_of(world, id),
    color,
    tip_color: color.mix(srgb(0xfff8e8), 0.62),
  }
}

fn Look.colored_by_age(self, world: World, ages: AgeScale) -> Look {
  color = ages.color_of(world.reef.colonies[@id].settled)
  Look { ..self, color, tip_color: color }
}

// Zoomed out, only brightness can tell the living from the dead. The dead take a deeper shade of
// their own hue, so that the cliff keeps its colors.
fn Look.lit_by_life(self) -> Look {
  deep = @color.mix(@color * @color, 0.4) * 0.72
  Look {
    ..self,
    color: deep.mix(@color * 1.4, @life),
    tip_color: deep.mix(@tip_color * 1.4, mix(0.2, 1, @life)),
  }
}

fn life_of(world: World, id: Size) -> F32 {
  if world.reef.is_alive(id) { 1 } else { 0 }
}

// Segments never change, so they go to the GPU in batches, each of which is sent only once.
const batch_size = 512

pub type Skeletons { looks: List<Look> = [], batches: List<gpu.Buffer<Segment>> = [] }

pub fn Skeletons.new() -> Skeletons { Skeletons {} }

// The next update then starts each colony afresh, with no fading from how it looked in another
// year.
pub fn Skeletons.jump_to(edit self, world: World) {
  @looks.clear()
  @batches.truncate(world.corals.segments.size / batch_size)
}

pub fn Skeletons.update(edit self, world: World, seconds: F32) {
  easing = min(seconds * 3, 1)
  for id, edit look in @looks {
    look.size = mix(look.size, F32(world.corals.sizes[id].count()), easing)
    look.life = mix(look.life, life_of(world, id), easing / 2)
  }

  for id in @looks.size..world.reef.colonies.size { @looks.push(Look(world, id)) }
  for k in @batches.size..world.corals.segments.size / batch_size {
    @batches.push(gpu.Buffer.of(world.corals.segments[k * batch_size..(k + 1) * batch_size]))
  }
}

pub fn Skeletons.draw(
  self,
  edit pass: RenderPass,
  world: World,
  lens: Lens,
  ages: AgeScale,
  scene: Scene,
  tiles: Tiles,
) {
  shown = match lens {
    :natural => @looks.map(look => look.lit_by_life())
    :age => @looks.map(look => look.colored_by_age(world, ages))
    :light | :surf | :habitat => @looks
  }

  // Older domes go on top, so that each keeps the outline that its neighbors grew around.
  pass.draw_quads(
    gpu.Buffer.of(shown.filter(look => look.kind == :domed).reversed()),
    :alpha,
    look => domes.quad(look),
    (pixel, look) => domes.color_at(scene, tiles, look, pixel.position_2d()),
  )

  // All the outlines go down first, or each would cut across the segment before it.
  looks = gpu.Buffer.of(shown)
  newest = gpu.Buffer.of(world.corals.segments[@batches.size * batch_size..])
  for coat in limbs.Coat.all {
    for batch in @batches { limbs.draw(edit pass, scene, looks, batch, coat) }
    limbs.draw(edit pass, scene, looks, newest, coat)
  }

  buds.draw(edit pass, scene, world, shown)
}

// The colony that the picture shows at a place. This tries the shapes that `draw` lays down, from
// the last to the first.
pub fn colony_at(world: World, at: Vec2) -> Size? {
  if buds.colony_at(world, at) is some(id) { return id }

  // A segment is less than two cells long.
  near = world.corals.segments.filter(segment => (at - segment.to).length() < limbs.thickest + 2)
  for coat in reverse limbs.Coat.all {
    top = near.last_where(segment => limbs.covers(Look(world, segment.colony), segment, coat, at))
    if top is some(segment) { return Size(segment.colony) }
  }

  for id, colony in world.reef.colonies {
    distance = (at - shapes.center_of(colony.origin)).length()
    if colony.kind != :domed or distance > domes.radius(F32(world.corals.sizes[id].count())) {
      continue
    }

    if domes.covers(world.reef, Look(world, id), at) { return id }
  }

  none
}

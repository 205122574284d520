// The names of the landforms, pinned to the picture.
import shading { vec2 }
import ../sim/landforms { Sighting }
import ./session
import ./viewport

var sightings: List<Sighting> = []

live past_year: Int? = if session.is_looking_back {
  session.timeline.shown().reef.year
} else {
  none
}

// Labels that moved on every frame would be hard to read. But a past year has to have its own.
task resurvey {
  restart on session.restarts, @past_year

  loop {
    @sightings = landforms.survey(session.timeline.shown().reef, session.timeline.shown().stands)
    await sleep(1s)
  }
}

pub view Labels() {
  for i, sighting in @sightings key i {
    pixel = viewport.camera.to_window(vec2(F32(sighting.x), F32(sighting.y)))
    <span class="landform" style.left="{F64(pixel.x)}px" style.top="{F64(pixel.y)}px">
      {sighting.landform.label}
    </span>
  }
}

// How she has chosen to look at the town, and the camera that eases toward that.
import ./camera { Camera, Subject, Viewpoint, closest_zoom }
import ./houses { inn }

pub data View {
  camera: Camera = Camera.on(inn.doorstep().place()),
  viewpoint: Viewpoint = :inside,
  // The zoom that she has chosen. The camera's own adds to it as she rises.
  zoom: F64 = 0.0,
}

pub fn View.follow(edit self, subject: Subject, seconds: F64) {
  @camera.follow(subject, @viewpoint, @zoom, seconds)
}

pub fn View.cut_to(edit self, subject: Subject) { @camera.cut_to(subject, @viewpoint) }

pub fn View.is_outside(self) -> Bool { @viewpoint == :outside }

pub fn View.switch_viewpoint(edit self) {
  @viewpoint = if @is_outside() { :inside } else { :outside }
}

pub fn View.is_looking_up(self) -> Bool { @zoom > 0.5 and not @is_outside() }

pub fn View.toggle_looking_up(edit self) {
  @zoom = if @is_looking_up() { 0.0 } else { 1.0 }
  @viewpoint = :inside
}

pub fn View.show_whole_drum(edit self) { @zoom = 1.0 }

// A factor above 1 comes closer. The view from outside always shows the whole drum.
pub fn View.zoom_by(edit self, factor: F64) {
  if @is_outside() or not factor.is_finite() or factor <= 0.0 { return }

  // In a lift the camera stands back by itself, so this starts from the zoom that she sees.
  seen = (@zoom + @camera.rise).clamp(closest_zoom, 1.0)
  wanted = (seen - factor.ln()).clamp(closest_zoom, 1.0)
  if wanted != seen { @zoom = wanted - @camera.rise }
}

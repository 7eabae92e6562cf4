// The supported zoom levels.

import ./features { Feature, Zoom }
import ./geometry { Resolution }

pub type Scales { pub readonly resolutions: List<Resolution> }
  claim not @resolutions.is_empty()
  claim every close in 0..@resolutions.size {
    every far in 0..close { @resolutions[close] < @resolutions[far] }
  }

// Returns none unless there's at least one level, and each is closer than the one before.
pub fn Scales.of(resolutions: [Resolution]) -> Scales? {
  claim if result is some(scales) { scales.resolutions == resolutions }
  claim every scales: Scales {
    if scales.resolutions == resolutions { result is some(made) and identical(made, scales) }
  }

  if resolutions.is_empty() { return none }
  for zoom in 1..resolutions.size {
    if resolutions[zoom] >= resolutions[zoom - 1] { return none }
  }

  Scales { resolutions }
}

pub fn Scales.count(self) -> Size { @resolutions.size }

pub fn Scales.at(self, zoom: Zoom) -> Resolution {
  require zoom < @count()

  @resolutions[zoom]
}

// The feature names only these levels.
pub spec fn Scales.suit(self, feature: Feature) -> Bool {
  feature.min_zoom < @count() and if feature.pin is some(pin) { pin.first_zoom < @count() }
}

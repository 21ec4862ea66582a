// What a program is run and measured with.
import ./affinity { Window }
import ./replay { Geometry }

pub data Settings {
  window: Window,
  geometry: Geometry,
  seed: Int,
  min_segment_time: Int = 1 << 20,  // about the fewest uses that are worth giving to another core
}

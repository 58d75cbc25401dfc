// All that one frame shows.
import ../rules/dive { Dive }
import ../rules/puff { Puff }
import ./poses { Poses }

pub data Scene {
  dive: read Dive,
  puff: Puff,
  marked: Puff?,
  poses: read Poses,
  // How much the tags and the mark are enlarged, for a small screen.
  overlay_zoom: F64,
}

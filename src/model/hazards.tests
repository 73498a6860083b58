// What's really on a floor, which the program only learns by drives.
import ../drive { Load, Outcome }
import ./names { contains }

// A heavy tray may get stuck where an empty one gets through.
pub type Hazard = blocks | blocks_soup | spills

pub fn true_outcome(hazards: [(Text, Hazard)], places: Str, load: Load) -> Outcome {
  met = hazards.filter(((part, _)) => contains(places, part)).map(((_, hazard)) => hazard)
  if met.has(:blocks) or (load is :soup and met.has(:blocks_soup)) { return :blocked }
  if load is :soup and met.has(:spills) { :spilled } else { :clean }
}

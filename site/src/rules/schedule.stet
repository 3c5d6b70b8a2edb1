// Ways to rearrange the filming order.
import ./scenes { Scene }

// Brings each location's scenes together, with its days before its nights.
pub fn by_location(filming: [Size], scenes: [Scene]) -> List<Size> {
  claim is_permutation(result, filming)

  locations = filming.map(scene => scenes[scene].heading.location)
  filming.sorted_by(scene => {
    heading = scenes[scene].heading
    (locations.find(heading.location) else 0, heading.is_night)
  })
}

import ./scenes { read_scenes }
import ./script { Script }

test "locations come in the order that they're first filmed in, and days before nights" {
  scenes = read_scenes(Script.read("INT. A - NIGHT\nEXT. B - DAY\nEXT. A - DAY\nINT. B - DAY"))
  expect by_location([3, 0, 1, 2], scenes) == [3, 1, 2, 0]
}

import ./design { Design }
import ./samples { at, wall_with }
import ./show { Show }

// Returns each frame's tick, and where the last digit's hand is, as it goes from step 0 to step 10.
fn frames_of_a_minute(take camera: Camera) -> List<(Int, Int)> {
  var show = Show(Design.read(wall_with(["land 2s"])), at("12:00"))
  var wall = Wall(show.setup()), frames = List<(Int, Int)>()
  show.run_minute(burst => {
    camera.watch(edit wall, burst, (seen, _) => frames.push((seen.ticks, seen.positions()[8])))
  })

  frames
}

test "frames don't drift when their rate doesn't divide the tick rate" {
  frames = frames_of_a_minute(Camera.filming(3))
  expect frames.size == 181
  expect frames.first_items(2) == [(0, 0), (33, 0)]
  expect frames.last_items(4) == [(5900, 5), (5933, 6), (5966, 8), (6000, 10)]
}

test "a still is one frame, or none if its time never comes" {
  expect frames_of_a_minute(Camera.still(59.999s)) == [(5999, 9)]
  expect frames_of_a_minute(Camera.still(1m)) == [(6000, 10)]
  expect frames_of_a_minute(Camera.still(each(60.01s, 300_000_000h))) == []
}

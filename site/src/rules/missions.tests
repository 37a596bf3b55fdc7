import ./mission { turn_minutes }

test "the camera is on target, and still, for every minute of every observation" {
  for mission in all {
    for observation in mission.observations {
      for minute in observation.span.start..=observation.span.end {
        expect mission.tilt_at(minute) == observation.tilt
      }
    }
  }
}

test "observations come in order, and each has a name of its own" {
  for mission in all {
    observations = mission.observations
    expect Set.of(observations.map(observation => observation.name)).size == observations.size
    for i in 1..observations.size {
      expect observations[i - 1].span.end + turn_minutes <= observations[i].span.start
    }
  }
}

test "a turn eases in and out" {
  // Copernicus begins at minute 16, with a tilt of 30 degrees.
  expect [10, 11, 12, 13, 14, 15, 16].map(minute => first_watch().tilt_at(minute))
    == [0, 2, 7, 15, 22, 27, 30]
  expect first_watch().turn_rate_at(13) == 8
  expect first_watch().heading_at(30) == 390
}

test "sunlight doesn't push in the Moon's shadow" {
  expect first_watch().sunlight_at(73) == Vector { x: 44, y: 20, z: 36 }
  expect first_watch().sunlight_at(74) == Vector {}
}

test "each observation remembers whether it was handed over protected" {
  for mission in all {
    expect mission.observations.all(it => it.came_protected == it.is_protected)
  }
}

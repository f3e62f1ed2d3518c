import ./model/sketch { Sketch }

test "a project that's written as JSON reads back the same" (sketch: Sketch) {
  project = sketch.world(:around_midnight, has_crews: each(false, true)).project()
  expect json.decode_strict<Project>(json.encode(project)) == project
}

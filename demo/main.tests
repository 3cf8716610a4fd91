import system { FakeEnv, FakeLog, FakeStdout }

test "the model has four vertices and two triangles for each rectangle" {
  set_time_limit(120s)
  var stdout = FakeStdout.new()
  code = with Console = edit stdout, Log = FakeLog.new() { main() }
  expect code == 0

  model = stdout.out.utf8_lossy()
  expect model.starts_with("v -32 0 -32 0.902 0.824 0.588\n")
  expect model.count("v ") == 4 * 3616 and model.count("f ") == 2 * 3616
}

test "--coarse draws the island with fewer rectangles" {
  set_time_limit(120s)
  var stdout = FakeStdout.new()
  env = FakeEnv { arguments: ["--coarse"] }
  code = with Console = edit stdout, Log = FakeLog.new(), Env = env { main() }
  expect code == 0

  model = stdout.out.utf8_lossy()
  expect model.count("v ") == 4 * 667 and model.count("f ") == 2 * 667
}

test "steps grow with the distance from the camera" {
  set_time_limit(120s)
  scene = Scene(ChunkId(1, 0, 1))
  expect [1, 0, -1, -2].map(x => scene.step_of(ChunkId(x, 1, 1))) == [1, 2, 4, 8]
}

import system { FakeLog, FakeStdout }

test "the model has four vertices and two triangles for each rectangle" {
  set_time_limit(120s)
  var stdout = FakeStdout.new()
  code = with Console = edit stdout, Log = FakeLog.new() { main() }
  expect code == 0

  model = stdout.out.utf8_lossy()
  expect model.starts_with("v -32 0 -32 0.902 0.824 0.588\n")
  expect model.count("v ") == 4 * 3616 and model.count("f ") == 2 * 3616
}

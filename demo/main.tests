import system { FakeEnv, FakeStdout }

fn printed(arguments: [Text]) -> List<Text> {
  var stdout = FakeStdout.new()
  _ = with Console = edit stdout, Env = FakeEnv { arguments } { main() }
  stdout.out.utf8_lossy().lines().map(line => copy line)
}

test "the example is restored, with a clue for each ambiguous word" {
  lines = printed([])
  expect lines[1] == "¿Dónde está el niño? Esta tarde está cantando en la habitación."
  expect lines[2] == `  Donde -> Dónde: after "¿", strength 0.955`
}

test "the arguments are restored as one text" {
  expect printed(["Yo no se", "que hora es"])[1] == "Yo no sé qué hora es"
}

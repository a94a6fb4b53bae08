import system { FakeLog, FakeStdout }

test "the demo shows both mistakes, a plan, and then nested loops" {
  var stdout = FakeStdout.new()
  code = with Console = edit stdout, Log = FakeLog.new() { main() }
  expect code == 0
  expect stdout.out.utf8_lossy().lines() == [
    "An echo that drops a sample:",
    "  the rates around mixer -> echo -> mixer disagree: they multiply to 3/4, and not to 1",
    "An echo with too short a delay:",
    "  the loop mixer -> echo -> mixer starves for lack of initial items",
    "  mixer -> echo is stuck at 2 of 4 items",
    "  echo -> mixer is stuck at 1 of 2 items",
    "An echo that works:",
    "  microphone: 2 runs",
    "  resampler: 4 runs",
    "  mixer: 6 runs",
    "  echo: 3 runs",
    "  speaker: 2 runs",
    "  order: microphone resampler mixer resampler microphone mixer echo mixer resampler speaker"
      + " mixer resampler echo mixer mixer echo speaker",
    "  microphone -> resampler needs room for 4",
    "  resampler -> mixer needs room for 4",
    "  mixer -> echo needs room for 4",
    "  echo -> mixer needs room for 4",
    "  mixer -> speaker needs room for 6",
    "A video frame, as nested loops:",
    "  form: camera 2073600(gain gamma) encoder",
    "  camera()",
    "  repeat 2073600 times:",
    "    gain()",
    "    gamma()",
    "  encoder()",
    "  camera -> gain needs room for 2073600",
    "  gain -> gamma needs room for 1",
    "  gamma -> encoder needs room for 2073600",
    "  encoder -> camera needs room for 1",
  ]
}

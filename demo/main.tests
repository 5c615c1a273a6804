import system { FakeLog, FakeStdout }

test "the demo prints its recipes and its refusal" {
  var stdout = FakeStdout.new()
  code = with Console = edit stdout, Log = FakeLog.new() { main() }
  expect code == 0
  expect stdout.out.utf8_lossy() == """
    Closest, with up to 4 inks:
      error  drift  cents/kg  recipe
       0.03   0.82      3138  142 clear + 257 yellow + 148 magenta + 453 green
       0.03   0.63      1280  355 clear + 262 yellow + 55 magenta + 328 cyan
       0.04   2.04      2269  530 clear + 57 yellow + 344 green + 69 black
    Cheapest within an error of 1:
      error  drift  cents/kg  recipe
       0.05   0.11      1093  504 clear + 173 yellow + 293 cyan + 30 black
       0.03   0.63      1280  355 clear + 262 yellow + 55 magenta + 328 cyan
       0.04   2.04      2269  530 clear + 57 yellow + 344 green + 69 black
    960 cyan + 40 violet is refused: the ink violet has no measurement at 620 nm

    """
}

import system { FakeLog, FakeStdout }

test "the listener pieces the forecast together" {
  var stdout = FakeStdout.new()
  code = with Console = edit stdout, Log = FakeLog.new() { main() }
  expect code == 0
  expect stdout.out.utf8_lossy().trim_end() == """
    The forecast's 672 bits go out as a loop of 864.
    Two snatches, one across the seam:
      [placed(420), placed(730)]
      So far:   Gale warning: southwest 8, veeri___________dawn. Harbor closed____________on Friday.
    Two scraps, one too short to place:
      [placed(420), placed(730), fitted(315), ambiguous]
      So far:   Gale warning: southwest 8, veering west by dawn. Harbor closed____________on Friday.
    A snatch with a burst of static:
      [placed(420), placed(730), fitted(315), ambiguous, placed(560)]
      Pieces [0] and [4] disagree in bits 605..606.
      So far:   Gale warning: southwest 8, veering west by dawn. Harbor clos_d until noon on Friday.
    A clean one in its place:
      [placed(420), placed(730), fitted(315), ambiguous, placed(590)]
      Complete: Gale warning: southwest 8, veering west by dawn. Harbor closed until noon on Friday.
    """
}

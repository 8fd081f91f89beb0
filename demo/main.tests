import system { FakeLog, FakeStdout }

test "the demo describes a hammer, its handle and a broken mesh" {
  var stdout = FakeStdout.new()
  code = with Console = edit stdout, Log = FakeLog.new() { main() }
  expect code == 0
  expect stdout.out.utf8_lossy() == """
    hammer: 0.661 kg, centered at (-0.001, 0.000, -0.016)
      tumbles like a box of (0.186, 0.102, 0.030)
      spins steadily about (-0.011, 0.000, 1.000) or (0.000, 1.000, 0.000), and flips about (1.000, 0.000, 0.011)
    handle alone: 0.080 kg, centered at (0.000, 0.000, -0.135)
      tumbles like a box of (0.300, 0.019, 0.019)
      spins about (0.000, 0.000, 1.000), or any axis at right angles to that
    with a triangle missing, the mesh has unmatched edges: 0 to 1, 1 to 2, 2 to 0

    """
}

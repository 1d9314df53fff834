import system { FakeLog, FakeStdout }

test "the demo prints both networks' shapes, the profiles and the patterns" {
  var stdout = FakeStdout.new()
  code = with Console = edit stdout, Log = FakeLog.new() { main() }
  printed = stdout.out.utf8_lossy()
  expect code == 0
  expect printed.contains("\ntriangle        2       0\n")
  expect printed.contains(
    "\nBo   clustering 1.00  1 wedge_end, 1 triangle_corner, 2 path_end, 1 paw_corner\n"
  )
  expect printed.ends_with("\n2 fan_out (021D)\n4 fan_in (021U)\n6 chain (021C)\n")
}

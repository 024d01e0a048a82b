import system { FakeLog, FakeStdout }

test "the demo fixes its hits, and loses no hidden line" {
  var stdout = FakeStdout.new()
  code = with Console = edit stdout, Log = FakeLog.new() { main() }
  expect code == 0
  expect stdout.out.utf8_lossy().ends_with("""
    (at 4: 2 removed, 0 inserted)
    == Respelled, and two lines deleted across the documents
    paint.txt, from line 1
      Sand the door.
      Pick a color.
      Stir well.
      Test the color.
    notes.txt, from line 3
      Ask about the color.
      Wednesday
    (at 4: 0 removed, 2 inserted)
    (at 4: 0 removed, 1 inserted)
    == Expanded, to show that the lines hidden between those two are still there
    paint.txt, from line 1
      Sand the door.
      Pick a color.
      Stir well.
      Test the color.
      Paint.
    notes.txt, from line 1
      Monday
      Call Ana.
      Ask about the color.
      Wednesday
    == Redrawn, after notes.txt was edited directly
      Call Ana and Bo.

    """)
}

import system { FakeLog, FakeStdout }

test "the demo tells its story" {
  var stdout = FakeStdout.new()
  code = with Console = edit stdout, Log = FakeLog.new() { main() }
  expect code == 0
  expect stdout.out.utf8_lossy() == """
    Review home (chosen): page("Welcome")
    Review birds (chosen): page("Birds of the marsh")
    Review shop (chosen): page("Coming soon")
    Review heron (pulled in): picture("heron.jpg")
    Edition 1
      birds: page("Birds of the marsh")
      heron: picture("heron.jpg")
      home: page("Welcome")
    The poster's release would have poster
    Withdrawing heron takes down birds
      home loses its link to birds
      the draft of poster relies on it
    Edition 2
      home: page("Welcome")
    Edition 1
      birds: page("Birds of the marsh")
      heron: picture("heron.jpg")
      home: page("Welcome")
    Restoring birds changes birds, heron
    Edition 3
      birds: page("Birds of the marsh")
      heron: picture("heron.jpg")
      home: page("Welcome")

    """
}

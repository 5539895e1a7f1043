import system { FakeLog, FakeStdout }

const story = """
  07:00 #1 booked on radio + ferry, due 10:00
  07:00 #2 flagged: no timely route
  07:30 #3 booked on radio + ferry, due 10:00
  07:30 #1 displaced by #3
  07:30 #1 booked on late radio + late ferry, due 13:00
  08:00 #3 sent to island: generator alarm
  10:00 #1 lost a contact
  10:00 #1 booked on satellite, due 15:05
  15:00 #1 sent to city: tide readings
  18:00 #2 expired: video of the colony
  """

test "the readings give way to the alarm, lose their ferry and go by satellite" {
  var stdout = FakeStdout.new()
  code = with Console = edit stdout, Log = FakeLog.new() { main() }
  expect code == 0
  expect stdout.out.utf8_lossy() == "{story}\n"
}

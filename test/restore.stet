// Replaces the folder with a copy while the built program is open, and starts a second one there.
import io
import ./driver { escape }

fn main() {
  var first = driver.start()
  first.press("5aS\r\r30\r100\r", "Saved S.")
  first.press("aH\r \r30\r100\r", "Saved H.")
  first.press("3e\r\r60\r600\r", "Saved the eggs")

  io.make_folders("backup")
  io.copy_file("farm/hatchery.dat", "backup/hatchery.dat")
  io.rename("farm", "farm.old")
  io.rename("backup", "farm")

  var second = driver.start()
  second.press("nNiran\r\r1500\r+35\ry", "Saved ticket 1.")
  first.press("nDao\r\r1500\r+35\ry", "Quit and start again")
  first.press(escape, "> Farmer")
  first.press(escape, "q quit")
  first.quit()
  second.quit()

  var again = driver.start()
  again.wait_for("1 Niran")
  again.press("nDao\r\r100\r+50\ry", "Saved ticket 2.")
  again.quit()
}

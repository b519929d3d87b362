// Sets up a hatchery in the built program, takes an order, and finds it there after a restart.
import ./driver { escape }

fn main() {
  var planner = driver.start()
  planner.press("5aS\r\r10\r100\r", "Saved S.")
  planner.press("aH\r \r10\r100\r", "Saved H.")
  planner.press("3e\r\r10\r200\r", "Saved the eggs")
  planner.press("nNiran\r\r700\r+33\r", "into S: 10 trays, 1,000 eggs")
  planner.press("y", "Saved ticket 1.")
  planner.quit()

  var again = driver.start()
  again.wait_for("1 Niran")
  again.press("nMalee\r\r1\r+33\r", "No other day fits")
  again.press(escape, "> Farmer")
  again.press(escape, "q quit")
  again.quit()
}

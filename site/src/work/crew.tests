// Makes a shuttle stand still, wherever it is, as it would if it had to wait its turn.
pub fn hold_up(edit workers: Crew, number: Int, ticks: Int) {
  workers.shuttles[number].pause += ticks
}

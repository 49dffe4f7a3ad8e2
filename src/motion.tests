import ./samples { hit, thirty_metres, track_of }
import ./track { sprint_speeds }

fn sprinting() -> Motion { Motion.sprint(thirty_metres(), sprint_speeds) }

test "a sprint goes forward, at 3 to 12.5 m/s" {
  start = [hit(1, 0, 90)]
  expect sprinting().can_follow(start, hit(2, each(800, 3333), 30))
  expect not sprinting().can_follow(start, hit(2, each(0, 799, 3334), 30))
  expect not sprinting().can_follow(start, hit(each(0, 1), 1500, 30))
}

test "a sprinter's speed can't jump or collapse" {
  fast = [hit(0, 0, 30), hit(1, 1000, 30)]
  expect sprinting().can_follow(fast, hit(2, 2600, 30))
  expect not sprinting().can_follow(fast, hit(2, 2700, 30))
  slow = [hit(0, 0, 90), hit(1, 3000, 40)]
  expect sprinting().can_follow(slow, hit(2, 4050, 30))
  expect not sprinting().can_follow(slow, hit(2, 3950, 30))
}

test "a sprinter can more than double their speed after a short first section" {
  accelerating = Motion.sprint(track_of("0,5,60"), sprint_speeds)
  expect accelerating.can_follow([hit(0, 0, 120), hit(1, 1400, 45)], hit(2, 7400, 26))
}

test "a walker's long break can't stand in for a sprinter's" {
  expect not sprinting().can_follow([hit(0, 0, 90)], hit(1, 1850, 190))
}

test "a walk back has long breaks of about the same length" {
  walking = Motion.walk_back(thirty_metres())
  expect walking.can_follow([hit(1, 0, 190)], hit(0, 7700, 200))
  expect not walking.can_follow([hit(1, 0, 190)], hit(0, 7700, 90))
  expect not walking.can_follow([hit(2, 0, 30)], hit(1, 7700, 35))
}

import sim

test "a file that's queued or running isn't queued again" {
  var plan = Schedule.new(slots: 3, queue_limit: 9)
  for digest in ["a", "b", "a"] { plan.add_file(digest) }
  expect plan.start_next() == :open("a", 0, 0)
  plan.add_file("a")
  expect plan.start_next() == :open("b", 0, 0)
  expect plan.start_next() is none
}

test "a full queue holds back originals, and lets children through" {
  var plan = Schedule.new(slots: 1, queue_limit: 1)
  plan.add_file("parent")
  plan.add_arrival("new.eml")
  expect plan.start_next() == :open("parent", 0, 0)
  plan.finish_opening("parent")
  for digest in ["a", "b", "c"] { plan.add_file(digest) }
  for digest in ["a", "b", "c"] {
    expect plan.start_next() == :open(digest, 0, 0)
    expect plan.start_next() is none
    plan.finish_opening(digest)
  }

  expect plan.start_next() == :take_in("new.eml")
}

type Few = Int where 1 <= it <= 4

test "every file gets a turn, in whatever order jobs end" (slots: Few, limit: Few, fan_out: Few) {
  var plan = Schedule.new(slots, limit), running = List<Job>(), opened = 0
  for name in ["x", "y", "z"] { plan.add_arrival(name) }
  while not plan.is_idle() {
    while plan.start_next() is some(job) { running.push(job) }
    expect 1 <= running.size <= slots
    match running.swap_remove(Sim.below(running.size)) {
      :take_in(name) => {
        plan.finish_taking_in()
        plan.add_file(name)
      }
      :open(digest, _, _) => {
        plan.finish_opening(digest)
        opened += 1
        if digest.size < 3 {
          for child in 0..fan_out { plan.add_file("{digest}{child}") }
        }
      }
    }
  }

  expect opened == 3 * (1 + fan_out + fan_out * fan_out)
}

test "a locked file gets each password once, even one that comes while it's running" {
  var plan = Schedule.new(slots: 1, queue_limit: 1)
  plan.set_passwords(2)
  plan.add_file("a")
  expect plan.start_next() == :open("a", 0, 2)
  plan.set_passwords(3)
  plan.finish_locked("a")
  expect plan.start_next() == :open("a", 2, 3)
  plan.finish_locked("a")
  plan.add_file("a")
  plan.set_passwords(3)
  expect plan.is_idle()
  plan.set_passwords(5)
  expect plan.start_next() == :open("a", 3, 5)
}

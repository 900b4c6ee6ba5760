const still = Travel {}
const pushed_down = Travel { moved: 50, jump: 50, own_jump: 50 }

test "only the part of a movement that's outside the leeway is a jump" {
  expect judge(-100, still, Leeway.exactly(-100), 0) == Travel { moved: -100 }
  expect judge(-70, still, Leeway.exactly(-100), 0) == Travel { moved: -70, jump: 30, own_jump: 30 }
  expect judge(-70, still, Leeway.up_to(-100), 0).jump == 0
  expect judge(-105, still, Leeway.up_to(-100), 0).jump == -5
}

test "what stays still hasn't jumped, whatever was scrolled" {
  expect judge(0, pushed_down, Leeway.exactly(-100), 0) == still
  expect judge(-20, Travel { moved: -20 }, Leeway.exactly(-100), 0) == Travel { moved: -20 }
}

test "a child shares its parent's jump, and owns only the rest" {
  expect judge(50, pushed_down, Leeway {}, 0) == Travel { moved: 50, jump: 50 }
  expect judge(40, pushed_down, Leeway.exactly(-10), 0) == Travel { moved: 40, jump: 50 }
  expect judge(58, pushed_down, Leeway {}, 0) == Travel { moved: 58, jump: 58, own_jump: 8 }
}

test "a jump within the tolerance is ignored, and a larger one is kept whole" {
  expect judge(-2, still, Leeway {}, 2).jump == 0
  expect judge(-3, still, Leeway {}, 2).jump == -3
  expect judge(51, pushed_down, Leeway {}, 2) == Travel { moved: 51, jump: 51 }
}

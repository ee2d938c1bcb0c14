import ./sketches { sketch }

test "a valve drops out of a plan if it goes, sticks, or becomes or stops being a bleed" {
  plan = Plan { closed: [2, 1, 2], bleeds: [3, 4] }
  expect plan.within(sketch("S-A A-P A-U P-V")) == Plan { closed: [1, 2], bleeds: [3, 4] }
  expect plan.within(sketch("S-A A-P A-U")) == Plan { closed: [1, 2], bleeds: [3] }
  expect plan.within(sketch("S=A A-P A=U P-V")) == Plan { closed: [2], bleeds: [4] }
  expect plan.within(sketch("S-A W-A A-X P-V")) == Plan { closed: [1], bleeds: [4] }
}

test "a bleed is closed unless it's opened or stuck" {
  expect Plan { closed: [1], bleeds: [3] }.shut_valves(sketch("S-P P-U P-V P=W")) == [1, 2]
}

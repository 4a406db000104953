fn slot(time: Minute, weight: Weight) -> Slot { Slot { time, weight, direction: :eastward } }

test "each pair of weights has its gap" {
  (leader, follower, gap) = each(
    (Weight.heavy, Weight.light, 5),
    (Weight.heavy, Weight.medium, 4),
    (Weight.heavy, Weight.heavy, 4),
    (Weight.medium, Weight.light, 3),
    (Weight.medium, Weight.medium, 2),
    (Weight.medium, Weight.heavy, 2),
    (Weight.light, Weight.light, 2),
    (Weight.light, Weight.medium, 2),
    (Weight.light, Weight.heavy, 2),
  )
  first = slot(100, leader)
  expect first.is_clear_of(slot(100 + gap, follower))
  expect slot(100 + gap, follower).is_clear_of(first)
  expect not first.is_clear_of(slot(99 + gap, follower))
  expect not slot(99 + gap, follower).is_clear_of(first)
}

test "a tailwind adds a minute" {
  first = Slot { ..slot(100, :medium), has_tailwind: true }
  expect not first.is_clear_of(slot(102, :medium))
  expect first.is_clear_of(slot(103, :medium))
}

test "turning the runway around takes six minutes" {
  first = Slot { ..slot(100, :light), direction: :westward }
  expect not first.is_clear_of(slot(105, :heavy))
  expect first.is_clear_of(slot(106, :heavy))
}

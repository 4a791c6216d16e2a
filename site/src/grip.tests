test "only the pointer that began a drag can go on with it or release it" {
  var grip = Grip<Text>()
  expect grip.is_open_to(1) and grip.is_open_to(2)
  grip.set(1, "Head")
  expect not grip.is_open_to(2) and grip.drag_of(2) is none and grip.release(2) is none
  expect grip.is_open_to(1) and grip.drag_of(1) == "Head"
  expect grip.release(1) == "Head" and grip.drag() is none and grip.is_open_to(2)
}

test "a drag that's ended some other way is no longer its pointer's" {
  var grip = Grip<Text>()
  grip.set(1, "Head")
  expect grip.end() == "Head" and grip.drag_of(1) is none and grip.release(1) is none
}

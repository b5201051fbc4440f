import ./burner { Burner }

// The moods that a pot passes through, without repeats.
fn moods(edit pot: Pot, edit diary: Diary, seconds: Int) -> List<Mood> {
  var seen = List<Mood>()
  for _ in 0..seconds * space.ticks_a_second {
    diary.note(pot.advance(none))
    if seen.last() != diary.mood(pot) { seen.push(diary.mood(pot)) }
  }

  seen
}

test "a pot warms, sings, simmers and dances, until it's weighted and the flame goes out" {
  var pot = Pot(0, Burner { flame: 60 }, 50.0, 1), diary = Diary()
  expect moods(edit pot, edit diary, 35) == [:warming, :singing, :simmering, :dancing]

  pot.set_stones(3)
  expect moods(edit pot, edit diary, 4) == [:dancing, :held_down]

  pot.set_burner(Burner { flame: 0 })
  expect moods(edit pot, edit diary, 8).last() == :resting
}

test "a lid that has just lifted is dancing, before it has ever come down" {
  var pot = Pot(0, Burner { flame: 100 }, 100.0, 1), diary = Diary()
  while not pot.lid.is_open() { diary.note(pot.advance(none)) }
  expect diary.mood(pot) == :dancing
}

import ./helpers { full_flame, scorched_for, stuck_at, time_to_scorch }
import ./space { vector }
import ./spoon { Spoon }
import ./texture { Texture, texture_of }

fn free(edit noodles: [Noodle]) {
  for edit noodle in noodles {
    noodle.settle(full_flame, Spoon { bowl: noodle.middle_of(0), velocity: vector(90.0, 0.0) })
  }
}

test "noodles are catching over the flame, sticking without it, and no trouble once they're freed" {
  var noodles = [stuck_at(20.0, 230.0), scorched_for(time_to_scorch(40)), stuck_at(400.0, 230.0)]
  expect texture_of(noodles) is some(Texture { stuck: 3, scorch: 40, .. })
  expect worst(noodles, full_flame)?.warning == "It's catching! Stir!"
  expect worst(noodles, Burner { ..full_flame, flame: 0 })?.warning == "They're sticking. Stir!"
  expect worst(noodles, Burner { ..full_flame, place: 25 }) == :sticking

  free(edit noodles)
  expect texture_of(noodles) is some(Texture { stuck: 0, scorch: 40, .. })
  expect worst(noodles, full_flame) is none
}

test "a segment at 100% outranks the rest, stuck or not" {
  expect worst([scorched_for(time_to_scorch(100) - 1)], full_flame) == :catching

  var noodles = [scorched_for(1), scorched_for(time_to_scorch(100))]
  expect worst(noodles, full_flame)?.warning == "Scorched. Start again."
  free(edit noodles)
  expect worst(noodles, full_flame) == :scorched
}

expect worst([], full_flame) is none

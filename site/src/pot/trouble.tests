import ./helpers { scorched_for, stuck_at }
import ./space { vector }
import ./spoon { Spoon }
import ./texture { Texture, texture_of }

const lit = Burner { flame: 100, place: 50 }

fn free(edit noodles: [Noodle]) {
  for edit noodle in noodles {
    noodle.settle(lit, Spoon { bowl: noodle.middle_of(0), velocity: vector(90.0, 0.0) })
  }
}

test "noodles are catching over the flame, sticking without it, and no trouble once they're freed" {
  var noodles = [stuck_at(20.0, 230.0), scorched_for(288), stuck_at(400.0, 230.0)]
  expect texture_of(noodles) is some(Texture { stuck: 3, scorch: 40, .. })
  expect worst(noodles, lit)?.warning == "It's catching! Stir!"
  expect worst(noodles, Burner { ..lit, flame: 0 })?.warning == "They're sticking. Stir!"
  expect worst(noodles, Burner { ..lit, place: 25 }) == :sticking

  free(edit noodles)
  expect texture_of(noodles) is some(Texture { stuck: 0, scorch: 40, .. })
  expect worst(noodles, lit) is none
}

test "a segment at 100% outranks the rest, stuck or not" {
  expect worst([scorched_for(719)], lit) == :catching

  var noodles = [scorched_for(1), scorched_for(720)]
  expect worst(noodles, lit)?.warning == "Scorched. Start again."
  free(edit noodles)
  expect worst(noodles, lit) == :scorched
}

expect worst([], lit) is none

// A picture of a bowl, whose noodles look as done, as clumped and as scorched as they are.
import math { pi }
import ../pot/space { Vector, vector }
import ../pot/texture { Texture }
import ../scene/color

pub view BowlPicture(texture: Texture) {
  live doneness = F64(texture.mean) / 100.0
  live is_scorched = texture.verdict() == :scorched
  live shade = color.of_scorched_noodle(@doneness, if @is_scorched { 0.32 } else { 0.0 })
  live heap = List.filled_by(11, i => noodle_points(i, texture))

  <svg class="bowl" viewBox="0 0 120 96" aria-hidden="true">
    <ellipse cx="60" cy="91" rx="34" ry="3.5" fill="#00000022"/>
    <ellipse cx="60" cy="48" rx="52" ry="7" fill="#7c1c19"/>
    for i, points in @heap key i {
      <polyline points={points} stroke="#8a5a1c" stroke-width={3.2 + 1.8 * @doneness}/>
      <polyline
        points={points}
        stroke="rgb({@shade.red} {@shade.green} {@shade.blue})"
        stroke-width={2.2 + 1.8 * @doneness}
      />
      if @is_scorched {
        <polyline
          class="char"
          points={points}
          stroke="#150e0a"
          stroke-width={2.6 + 1.8 * @doneness}
          stroke-dasharray="9 17 3 24"
          stroke-dashoffset={i * 19}
        />
      }
    }
    if @is_scorched {
      <path
        class="smoke"
        d="M 26 27 q -6 -5 0 -10 t 0 -10 M 60 15 q -5 -3 0 -7 t 0 -6 M 94 27 q -6 -5 0 -10 t 0 -10"
      />
    }
    <path d="M 8 48 Q 60 62 112 48 Q 108 78 78 85 V 91 H 42 V 85 Q 12 78 8 48" fill="#c9382b"/>
    <path d="M 11 58 Q 60 73 109 58" fill="none" stroke="#fff3dc" stroke-width="2.5"/>
  </svg>
}

fn noodle_points(number: Int, texture: Texture) -> Text {
  doneness = F64(texture.mean) / 100.0
  points = if texture.verdict_on_doneness() == :crunchy {
    stick(F64(number), doneness)
  } else if texture.verdict() == :clumped {
    coil(F64(number))
  } else {
    arch(F64(number), doneness)
  }

  points.map(point => "{point.x.to_fixed(1)},{point.y.to_fixed(1)}").join(" ")
}

// Dry sticks fan out of the bowl. They droop outward as soon as they soften, as they do in the pot.
fn stick(number: F64, doneness: F64) -> List<Vector> {
  side = number - 5.0
  droop = (if side < 0.0 { -14.0 } else { 14.0 }) * doneness
  var points = List.filled(1, vector(60.0 - side * 2.0, 58.0))
  for i in 0..16 {
    along = F64(i) / 16.0
    lean = side * 0.14 + droop * along * along
    points.push(points[i] + vector(lean.sin(), -lean.cos()) * 3.4)
  }

  points
}

// Cooked noodles arch over one another. The softer they are, the lower and wavier the heap is.
fn arch(number: F64, doneness: F64) -> List<Vector> {
  middle = 60.0 + 5.0 * (number * 2.1).sin()
  (width, height) = (42.0 - 2.7 * number, (32.0 - 3.3 * number) * (1.45 - 0.5 * doneness) + 6.0)
  List.filled_by(33, i => {
    angle = pi * F64(i) / 32.0
    wave = 1.6 * doneness * (angle * 8.0 + number * 2.0).sin()
    vector(middle + width * angle.cos(), 54.0 - (height + wave) * angle.sin())
  })
}

// Clumped noodles are wound into one tight ball, like wool.
fn coil(number: F64) -> List<Vector> {
  tilt = vector((number * 1.2).cos(), (number * 1.2).sin())
  List.filled_by(33, i => {
    angle = pi * F64(i) / 16.0
    vector(60.0, 37.0)
      + vector(22.0 * angle.cos(), (22.0 - 1.9 * number) * angle.sin()).rotate(tilt)
  })
}

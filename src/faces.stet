// The rice's expressions. The origin is between its eyes.
import ./acting { Mood }
import ./drawing { Drawing }
import ./geometry { Point, ellipse, point, wave }
import ./menu { Persona }
import ./palette { ink, vermilion }
import ./picture { rgb }

const blush = rgb(0xffb199)
const tears = rgb(0x62c3f0)
const eye_gap = 12.0

// An open eye looks toward a point, which is at most 1 away.
type Eyes = open(Point) | wide(Point) | tearful | shut | crossed | beaming

type Mouth = grin | gasp | howl | wobble | tongue | askew | smile

// `frown` is how far the brows slope down toward the nose.
table expression(mood: Mood) -> Expression {
  :keen      => Expression { eyes: :open(point(1, 0)), frown: 2.5, mouth: :grin }
  :alarmed   => Expression { eyes: :wide(point(1, 0)), frown: -2.5, mouth: :gasp }
  :wincing   => Expression { eyes: :shut, frown: 3, mouth: :grin }
  :wailing   => Expression { eyes: :wide(point(0.8, -0.6)), frown: -3.5, mouth: :howl }
  :bereft    => Expression { eyes: :tearful, frown: -3, mouth: :wobble }
  :wary      => Expression { eyes: :open(point(-1, -0.4)), frown: 0, mouth: :askew }
  :dreading  => Expression { eyes: :wide(point(-0.7, -0.8)), frown: -3.5, mouth: :howl }
  :flattened => Expression { eyes: :crossed, frown: 0, mouth: :tongue }
  :puzzled   => Expression { eyes: :wide(point(0, -1)), frown: -1, mouth: :askew }
  :pleased   => Expression { eyes: :beaming, frown: 0, mouth: :smile }
}

data Expression { eyes: Eyes, frown: F64, mouth: Mouth }

pub fn face(persona: Persona, mood: Mood) -> Drawing {
  look = expression(mood)
  var face = Drawing {}
  for side in [-1.0, 1.0] {
    var half = Drawing {}
    half.fill(ellipse(point(9, 9), 5.5, 3.2), blush)
    half.add(eye_of(look.eyes, side))
    brow = [point(-6, -9 + look.frown), point(0, -10.5), point(6, -9.5 - look.frown)]
    half.flick(brow, if persona == :coach { 6 } else { 3 }, ink)
    half.add(eye_trimmings(persona))
    face.add(half.warped(spot => point((spot.x + eye_gap) * side, spot.y)))
  }

  face.add(mouth(look.mouth, if persona == :diva { vermilion } else { ink }).placed(point(0, 13)))
  face.add(whiskers(persona))
  face
}

// Both eyes are drawn as the one on the right. The other, whose `side` is -1, is then mirrored.
fn eye_of(eyes: Eyes, side: F64) -> Drawing {
  var eye = Drawing {}
  match eyes {
    :open(gaze) => {
      pupil = point(gaze.x * side, gaze.y) * 2
      eye.fill(ellipse(pupil, 3.6, 5), ink)
      eye.dot(pupil + point(-side, -2), 1.3, palette.cream)
    }
    :wide(gaze) => {
      eye.fill(ellipse(point(0, 0), 7.5, 8.5), ink)
      eye.fill(ellipse(point(0, 0), 5.8, 6.8), palette.white)
      eye.dot(point(gaze.x * side, gaze.y) * 3.2, 2.6, ink)
    }
    :tearful => {
      eye.flick([point(3, 17), point(3, 10), point(1, 3)], 5.5, tears)
      eye.add(eye_of(:open(point(0.4, -0.8)), side))
    }
    :shut => eye.line([point(5, -4), point(-4, 0), point(5, 4)], 2.8, ink)
    :crossed => for slope in [-6.0, 6.0] {
      eye.line([point(-3.5, -slope), point(3.5, slope)], 2.4, ink)
    }
    :beaming => eye.line(geometry.arc(point(0, 2), 4.5, 5, 180, 360), 2.8, ink)
  }

  eye
}

fn eye_trimmings(persona: Persona) -> Drawing {
  var trim = Drawing {}
  match persona {
    :clerk => {
      trim.line(ellipse(point(0, 0), 9, 8.5), 2, ink)
      trim.line([point(-eye_gap, -2), point(-9, -1)], 2, ink)
    }
    :diva => for rise in [-1.0, -6.0] {
      trim.flick([point(4, rise / 2 - 1), point(8, rise * 0.7), point(12, rise - 1)], 2.4, ink)
    }
    :intern => for spot in [point(5, 9), point(9, 7), point(11, 11)] {
      trim.dot(spot, 1.2, vermilion)
    }
    :boss | :coach | :poet => {}
  }

  trim
}

fn mouth(shape: Mouth, color: picture.Color) -> Drawing {
  var mouth = Drawing {}
  match shape {
    :grin => {
      teeth = geometry.closed_curve([point(-8, -3), point(9, -4), point(6, 4), point(-5, 4)])
      mouth.fill(teeth, palette.white)
      mouth.line(teeth, 2, color)
      for x in [-2.5, 3.0] { mouth.line([point(x, -4), point(x, 4)], 1.2, color) }
    }
    :tongue => {
      mouth.blob(ellipse(point(2, 9), 3.5, 10), blush, 2.5)
      mouth.line([point(-7, 0), point(8, 0)], 2.4, color)
    }
    :askew => mouth.flick([point(-6, 3), point(0, 1), point(6, 0)], 3.5, color)
    :smile => mouth.fill(geometry.arc(point(0, -2), 8, 8, 0, 180), color)
    :gasp => mouth.fill(ellipse(point(0, 1), 4, 5), color)
    :howl => {
      mouth.fill(ellipse(point(0, 2), 8.5, 7), color)
      mouth.fill(ellipse(point(0, 5.5), 5, 2.6), blush)
    }
    :wobble => mouth.line(
      geometry.sample(-8, 8, 16, x => point(x, 1.6 * wave(x / 8) + x * x / 24)),
      2.4,
      color,
    )
  }

  mouth
}

fn whiskers(persona: Persona) -> Drawing {
  var hair = Drawing {}
  if persona == :boss {
    for side in [-1.0, 1.0] {
      hair.flick(
        [point(0, 6), point(7 * side, 8), point(14 * side, 10), point(20 * side, 5)],
        6.5,
        ink,
      )
    }
  }

  if persona == :poet {
    hair.flick([point(0, 20), point(0, 24), point(-5, 30)], 7, ink)
  }

  hair
}

// A rush hour as text, for a game that cuts up the sheets itself.
import ./film
import ./layout { frame_height }
import ./menu { Menu }
import ./rush { Cue, Rush }
import ./strips { Act }

pub fn list(seed: Int, rush: Rush) -> Text uses nothing {
  var text = "pictures {rush.picture_count()} width {film.width(rush)} height {frame_height}\n"
  for picture in 0..rush.picture_count() {
    for place in 0..rush.queue.size {
      cue = rush.cue(place, picture)
      if picture == 0 or cue.frame == 0 { text.add("{picture} {place} {describe(seed, cue)}\n") }
    }
  }

  text
}

fn describe(seed: Int, cue: Cue) -> Text {
  menu = Menu(seed).swapped(cue.sheet)
  Cue { sheet, strip, frame } = cue
  persona = menu.commuters[strip.plate].persona
  "{persona.name} {deed(strip.act)} {strip.topping(menu).name} {sheet} {strip.row()} {frame}"
}

table deed(act: Act) -> Str {
  :hurrying    => "hurries"
  :losing      => "loses"
  :catching(_) => "catches"
}

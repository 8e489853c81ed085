// The title, and the label at the start of each strip.
import ./drawing { Drawing }
import ./geometry { point }
import ./layout { Panel, frame_height, frame_width }
import ./lettering
import ./menu { Menu }
import ./palette
import ./strips { Strip }

pub fn title(menu: Menu) -> Drawing {
  width = F64(Panel.title.area().width)
  var sign = lettering.headline("WRONG FISH, WRONG RICE", 68).placed(point(width / 2, 58))
  for (x, heading, detail) in [
    (240.0, "RUSH HOUR", "MIND THE SWITCH"),
    (width - 240, "TICKET", "{menu.seed}"),
  ] {
    sign.add(lettering.plain(heading, 28, palette.gold).placed(point(x, 42)))
    sign.add(lettering.plain(detail, 18, palette.cream).placed(point(x, 88)))
  }

  // It's on the left, where a long seed can't reach it.
  if menu.swaps != 0 {
    sign.add(lettering.plain("SHEET {menu.swaps}", 22, palette.gold).placed(point(488, 64)))
  }

  sign
}

pub fn label(menu: Menu, strip: Strip) -> Drawing {
  commuter = menu.commuters[strip.plate]
  deed = match strip.act {
    :hurrying => "HURRIES IN"
    :losing => "LOSES THE"
    :catching(_) => "FLATTENED BY"
  }

  var sign = lettering.plain("THE", 13, palette.cream).placed(point(0, -66))
  sign.add(lettering.headline(commuter.persona.name.upper_ascii(), 27).placed(point(0, -33)))
  sign.flick([point(-72, 3), point(-10, -2), point(72, -1)], 7, commuter.glaze)
  sign.add(lettering.plain(deed, 13, palette.cream).placed(point(0, 24)))
  sign.add(
    lettering.plain(strip.topping(menu).name.upper_ascii(), 19, palette.gold).placed(point(0, 55))
  )
  sign.placed(point(frame_width, frame_height) / 2)
}

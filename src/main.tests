// This runs the real main, and cuts up the sheet that it saves with README.md's numbers. The other
// tests that run main are in request.tests (refusals), cues.tests and output.tests (saves).
import server/scenarios { read_file_bytes, run_command }
import ./helpers { painted }
import ./picture { Picture }
import ./scene
import ./signs
import ./strips { Act, Strip }

const header = "P6\n2608 4096\n255\n"

fn holds(file: [u8], part: Picture, left: Int, top: Int) -> Bool {
  for y, row in part.rows {
    start = header.size + 3 * (2608 * (top + y) + left)
    bytes = row.flat_map(color => [color.red, color.green, color.blue])
    if file[start..start + bytes.size] != bytes { return false }
  }

  true
}

test "the saved sheet has every strip where README.md says, in the swapped toppings"
    with scenarios {
  set_time_limit(120s)

  // With `--swaps 1`, plate p starts in the topping of plate p - 1.
  var menu = Menu { ..Menu(7), swaps: 1 }
  for plate, from in [3, 0, 1, 2] {
    menu.commuters[plate].topping = Menu(7).commuters[from].topping
  }

  scenarios.run(main, autostart: false, () => {
    expect run_command("7 --swaps 1 --out sheet.ppm").exit_code == 0
    file = read_file_bytes("sheet.ppm") else panic("nothing was saved")
    expect file.starts_with(header) and file.size == header.size + 3 * 2608 * 4096
    var title = Picture(2592, 128, menu.board)
    signs.title(menu).paint_on(edit title)
    expect holds(file, title, 8, 8)
    for plate in 0..4 {
      var acts: List<Act> = [:hurrying, :losing]
      for other in 0..4 {
        if other != plate { acts.push(:catching(other)) }
      }

      for nth, act in acts {
        (strip, top) = (Strip { plate, act }, 144 + 184 * (5 * plate + nth))
        expect holds(file, painted(signs.label(menu, strip), board: menu.board), 8, top)
        for at in 0..12 {
          frame = painted(scene.frame(menu, strip, at), board: menu.board)
          expect holds(file, frame, 208 + 200 * at, top)
        }
      }
    }
  })
}

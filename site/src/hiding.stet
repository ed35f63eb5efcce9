// Paints a hunt's secrets into the tray that it's played on.
import ./cell { max_capacity }
import ./hunt { Hunt }
import ./names
import ./secrets { Secret }
import ./stencil
import ./surround
import ./tray { Tray, has_same_liquid }

// The tray has to be of the hunt's shape.
pub fn hide(edit tray: Tray, hunt: Hunt) -> List<Secret> {
  claim has_same_liquid(old tray, tray)
  claim every secret in result {
    not secret.is_found and not secret.outline.is_empty() and every index in secret.outline {
      index < tray.cells.size and tray.cells[index].capacity == max_capacity
    }
  }

  var secrets = List<Secret>()
  for place, outline in stencil.outlines_of(hunt) {
    if outline.is_empty() { continue }

    for index in outline { tray.paint_buffer(index, max_capacity) }
    name = names.shown(hunt.sketches[place].name, place)
    secrets.push(Secret(name, outline, surround.of(outline, tray.grid())))
  }

  secrets
}

// Whether color has reached a secret. Until it has, nothing in a hunt may give that secret away.
import ./colors { visible_tint }
import ./secrets { Secret, is_colored }
import ./tray { Tray }

// Color too faint to seep into buffer still shows its edge, so touching is enough.
pub fn is_reached(secret: Secret, tray: Tray) -> Bool {
  claim result == not is_untouched(secret, tray)

  secret.is_found
    or secret.outline.any(index => tray.cells[index].balance != 0 or touches_color(tray, index))
}

// It hasn't been found, it holds no liquid, and no plain color lies against it.
pub spec fn is_untouched(secret: Secret, tray: Tray) -> Bool {
  not secret.is_found and every index in secret.outline {
    index < tray.cells.size and tray.cells[index].balance == 0 and not has_color_beside(tray, index)
  }
}

spec fn has_color_beside(tray: Tray, index: Int) -> Bool {
  any other, cell in tray.cells {
    cell.tint().abs() >= visible_tint
      and ((other - index).abs() == tray.width
        or ((other - index).abs() == 1 and other / tray.width == index / tray.width))
  }
}

fn touches_color(tray: Tray, index: Size) -> Bool {
  require index < tray.cells.size
  claim result == has_color_beside(tray, index)

  (x, y) = (index % tray.width, index / tray.width)
  (x > 0 and is_colored(tray, index - 1))
    or (x < tray.width - 1 and is_colored(tray, index + 1))
    or (y > 0 and is_colored(tray, index - tray.width))
    or (y < tray.height - 1 and is_colored(tray, index + tray.width))
}

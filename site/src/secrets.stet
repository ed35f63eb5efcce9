// A drawing that's hidden in buffer, and when it counts as found.
import ./colors { visible_tint }
import ./surround { Surround }
import ./tray { Tray }

// `outline` has the indexes of the painted cells.
pub type Secret {
  pub readonly name: Text,
  pub readonly outline: List<Size>,
  pub readonly surround: Surround,
  pub readonly is_found: Bool = false,
}

pub fn Secret.new(take name: Text, take outline: List<Size>, take surround: Surround) -> Secret {
  Secret { name, outline, surround }
}

// A secret is found once most of its outline stands out in purple, with color that can be seen
// nearly all the way round.
pub fn Secret.look_in(edit self, tray: Tray) {
  claim @name == old @name and (@is_found or not old @is_found)

  // It's never counted while more than a tenth of its surround is too faint to see.
  claim @is_found == old @is_found
    or @surround.cells.count(index => tray.cells[index].tint().abs() >= visible_tint) * 10
      >= @surround.cells.size * 9

  // Nor can color in one large piece make up for another.
  claim @is_found == old @is_found or every piece in @surround.large_pieces {
    piece.count(index => tray.cells[index].tint().abs() >= visible_tint) * 10 >= piece.size * 9
  }

  if @is_found { return }
  @is_found = is_nearly_all_colored(tray, @surround.cells)
    and @is_whole_in(tray)
    and @surround.large_pieces.all(piece => is_nearly_all_colored(tray, piece))
}

// Whether most of its outline is still purple.
pub fn Secret.is_whole_in(self, tray: Tray) -> Bool {
  @outline.count(index => tray.cells[index].tint() == 0) * 10 >= @outline.size * 6
}

fn is_nearly_all_colored(tray: Tray, cells: [Size]) -> Bool {
  cells.count(index => is_colored(tray, index)) * 10 >= cells.size * 9
}

pub fn is_colored(tray: Tray, index: Size) -> Bool {
  tray.cells[index].tint().abs() >= visible_tint
}

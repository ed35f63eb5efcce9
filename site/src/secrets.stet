// The drawings that are hidden in a new tray, in buffer.
import random { Rng }
import shading { Vec2, direction, vec2 }
import ./cell { max_capacity }
import ./chance
import ./colors { visible_tint }
import ./garden_drawings
import ./hunt { Hunt }
import ./names
import ./sea_drawings
import ./slivers
import ./stencil
import ./surround
import ./tray { Tray, has_same_liquid }

// Only a drawing's outline is painted, so a drop that lands inside it colors it in.
const outline_width: F32 = 3.3

pub type Drawing =
  | butterfly
  | flower
  | snail
  | toadstool
  | bird
  | rabbit
  | fish
  | starfish
  | crab
  | boat
  | whale
  | jellyfish

table distance_to(drawing: Drawing, at: Vec2) -> F32 {
  :butterfly | _ => garden_drawings.butterfly(at)
  :flower    | _ => garden_drawings.flower(at)
  :snail     | _ => garden_drawings.snail(at)
  :toadstool | _ => garden_drawings.toadstool(at)
  :bird      | _ => garden_drawings.bird(at)
  :rabbit    | _ => garden_drawings.rabbit(at)
  :fish      | _ => sea_drawings.fish(at)
  :starfish  | _ => sea_drawings.starfish(at)
  :crab      | _ => sea_drawings.crab(at)
  :boat      | _ => sea_drawings.boat(at)
  :whale     | _ => sea_drawings.whale(at)
  :jellyfish | _ => sea_drawings.jellyfish(at)
}

// `outline` has the indexes of the painted cells, and `surround` of those just outside them. A
// hand-drawn secret may cut the jelly apart, and `sides` has the larger pieces of its surround. It
// may also be very thin, and `slivers` has those cells of its outline.
pub type Secret {
  pub readonly name: Text,
  pub readonly center: Vec2,
  pub readonly radius: F32,
  pub readonly is_found: Bool = false,
  pub readonly outline: List<Size> = [],
  pub readonly surround: List<Size> = [],
  sides: List<List<Size>> = [],
  slivers: List<Size> = [],
}

// Gives each of up to six drawings its own part of the tray, in a random order.
pub fn hide(edit tray: Tray, take drawings: List<Drawing>, edit rng: Rng) -> List<Secret> {
  require drawings.size <= 6

  rng.shuffle(edit drawings)
  columns = if tray.width > tray.height { 3 } else { 2 }
  plot = tray.size() / vec2(F32(columns), F32(6 / columns))
  radius = min(plot.x, plot.y) * 0.41
  leeway = plot - radius * 2.3

  var secrets = List<Secret>()
  for k, drawing in drawings {
    stray = chance.point(edit rng, leeway) - leeway / 2
    center = (vec2(F32(k % columns), F32(k / columns)) + 0.5) * plot + stray
    secrets.push(
      paint(edit tray, drawing, center, direction(chance.between(edit rng, -0.25, 0.25)) / radius)
    )
  }

  secrets
}

// Rotating an offset in cells by `turn` also scales it to the drawing's own units.
fn paint(edit tray: Tray, drawing: Drawing, center: Vec2, turn: Vec2) -> Secret {
  radius = 1 / turn.length()
  var secret = Secret { name: drawing.name, center, radius }
  tray.grid().each_cell_near(center, radius * 1.5, (index, at) => {
    distance = distance_to(drawing, (at - center).rotate(turn)) * radius
    if -outline_width <= distance <= 0 {
      tray.paint_buffer(index, max_capacity)
      secret.outline.push(index)
    } else if 2 < distance < 4 {
      secret.surround.push(index)
    }
  })

  secret
}

// Paints a person's secrets, in a tray of the hunt's shape.
pub fn hide_hunt(edit tray: Tray, hunt: Hunt) -> List<Secret> {
  claim has_same_liquid(old tray, tray)
  claim every secret in result {
    not secret.is_found and not secret.outline.is_empty() and every index in secret.outline {
      index < tray.cells.size and tray.cells[index].capacity == max_capacity
    }
  }

  var secrets = List<Secret>()
  for place, outline in stencil.outlines_of(hunt) {
    if outline.is_empty() { continue }

    var low = tray.size(), high = Vec2.zero()
    for index in outline {
      tray.paint_buffer(index, max_capacity)
      at = tray.grid().point_of(index).center()
      (low, high) = (low.min(at), high.max(at))
    }

    shores = surround.of(outline, tray.grid())
    secrets.push(Secret {
      name: names.shown(hunt.sketches[place].name, place),
      center: low.mix(high, 0.5),
      radius: (high - low).length() / 2,
      outline,
      surround: shores.flat_map(shore => shore),
      sides: surround.sides_among(shores),
      slivers: slivers.among(outline, tray.grid()),
    })
  }

  secrets
}

// A secret is found once most of its outline stands out in purple, with color that can be seen
// nearly all the way round.
pub fn Secret.look_in(edit self, tray: Tray) {
  claim @name == old @name and (@is_found or not old @is_found)

  // It's never counted while more than a tenth of the jelly round it is too faint to see.
  claim @is_found == old @is_found
    or @surround.count(index => tray.cells[index].tint().abs() >= visible_tint) * 10
      >= @surround.size * 9

  // Nor can color along one side make up for another.
  claim @is_found == old @is_found or every side in @sides {
    side.count(index => tray.cells[index].tint().abs() >= visible_tint) * 10 >= side.size * 9
  }

  if @is_found { return }
  @is_found = is_nearly_all_colored(tray, @surround)
    and @is_whole_in(tray)
    and @sides.all(side => is_nearly_all_colored(tray, side))
}

fn is_nearly_all_colored(tray: Tray, cells: [Size]) -> Bool {
  cells.count(index => is_colored(tray, index)) * 10 >= cells.size * 9
}

fn Secret.is_whole_in(self, tray: Tray) -> Bool {
  @outline.count(index => tray.cells[index].tint() == 0) * 10 >= @outline.size * 6
}

fn is_colored(tray: Tray, index: Size) -> Bool { tray.cells[index].tint().abs() >= visible_tint }

// Color too faint to seep into buffer still shows its edge, so touching is enough.
pub fn Secret.is_reached_in(self, tray: Tray) -> Bool {
  claim result == not is_untouched(self, tray)

  @is_found or @outline.any(index => tray.cells[index].balance != 0 or touches_color(tray, index))
}

// It hasn't been found, it holds no liquid, and no plain color lies against it.
pub spec fn is_untouched(secret: Secret, tray: Tray) -> Bool {
  not secret.is_found and every index in secret.outline {
    index < tray.cells.size and tray.cells[index].balance == 0 and not has_color_beside(tray, index)
  }
}

spec fn has_color_beside(tray: Tray, index: Int) -> Bool {
  any other, cell in tray.cells {
    cell.tint().abs() >= visible_tint
      and ((other - index).abs() == tray.width
        or ((other - index).abs() == 1 and other / tray.width == index / tray.width))
  }
}

fn touches_color(tray: Tray, index: Size) -> Bool {
  require index < tray.cells.size
  claim result == has_color_beside(tray, index)

  (x, y) = (index % tray.width, index / tray.width)
  (x > 0 and is_colored(tray, index - 1))
    or (x < tray.width - 1 and is_colored(tray, index + 1))
    or (y > 0 and is_colored(tray, index - tray.width))
    or (y < tray.height - 1 and is_colored(tray, index + tray.width))
}

// The cells that the picture shows as purple, so that the secret's slivers can be seen until they
// melt.
pub fn Secret.halo_in(self, tray: Tray) -> List<Size> {
  // It can't give away a secret that color hasn't reached.
  claim if is_untouched(self, tray) { result.is_empty() }

  if @slivers.is_empty() or not @is_reached_in(tray) { return [] }
  @slivers
    .filter(index => tray.cells[index].tint() == 0)
    .flat_map(index => slivers.widened(index, tray.grid()))
}

// The cells that keep a secret from being found, if it's nearly found or has melted unseen.
pub fn Secret.flaws_in(self, tray: Tray) -> List<Size> {
  if @is_found { return [] }
  if not @is_whole_in(tray) {
    return @outline.filter(index => tray.cells[index].tint() != 0)
  }

  gaps = @surround.filter(index => not is_colored(tray, index))
  if gaps.size * 3 <= @surround.size { gaps } else { [] }
}

// Keeps a list of the secrets in the order that they were found. It has their places in `secrets`,
// since two may share a name.
pub fn list_found(edit found: List<Int>, secrets: [Secret]) {
  claim found.starts_with(old found)
  claim every place: Int {
    found.has(place)
      == ((old found).has(place) or (0 <= place < secrets.size and secrets[place].is_found))
  }

  claim every place: Int {
    found.count(other => other == place) <= max((old found).count(other => other == place), 1)
  }

  for place, secret in secrets {
    if secret.is_found and not found.has(place) { found.push(place) }
  }
}

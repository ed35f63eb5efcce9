// What the page says about the world.
import icons { Icon }
import ./figures { written }
import ./finds
import ./score { Score }
import ./tray { Totals }
import ./world { World }

const no_liquid = Totals { acid: 0, alkali: 0, salt: 0 }

// `found` has places in `names`, in the order that they were found.
var names: List<Text> = []
var found: List<Int> = []
var final_score: Score? = none
var has_played = false
var totals = no_liquid

// The frame time of the next count, in milliseconds.
var next_count = 0.0

pub fn start_over() { (@found, @final_score, @next_count) = ([], none, 0.0) }

pub fn take_from(world: World, now: F64) {
  // Counting takes a pass over every cell, and nobody can read 60 figures a second.
  if now < @next_count { return }
  @next_count = now + 100

  @totals = world.tray.totals()
  if world.is_touched { @has_played = true }
  @names = world.secrets.map(secret => secret.name)
  finds.list_found(edit @found, world.secrets)
  @final_score = world.score
}

pub fn show_empty_jelly() {
  if @totals != no_liquid or not @names.is_empty() { (@totals, @names) = (no_liquid, []) }
}

pub view Invitation() {
  if not @has_played {
    <p class="invitation">"Press on the jelly to drip. What's hidden in it?"</p>
  }
}

// Long names may not all fit, so the list scrolls, and shows each as it's found.
pub view Secrets() {
  if @names.is_empty() { return }

  <div class="secrets">
    <p role="status">"{@found.size} of {@names.size} secret drawings found"</p>
    <ul>
      for place in @found {
        <li
          class="found"
          dir="auto"
          id="find-{place}"
          on.mount={Window.scroll_into_view("find-{place}")}
        >
          {@names[place]}
        </li>
      }
      for _ in @found.size..@names.size { <li aria-hidden="true">"?"</li> }
    </ul>
  </div>
}

// The score lies on the tray's rim, and the confetti soon falls past, so the jelly stays in sight.
pub view Celebration() {
  <div role="status">
    if @final_score is some(earned) {
      <p class="ribbon score"><Icon name={icons.party_popper}/>{earned.written()}</p>
      <div class="confetti" aria-hidden="true">
        for k in 0..48 {
          <i style.left="{k * 37 % 100}%" style.animation-delay="{k * 211 % 1300}ms"></i>
        }
      </div>
    }
  </div>
}

// The first two fall together as they cancel, and the third stays still until something is added.
pub view Ledger() {
  shown = figures.of(@totals)

  <dl
    class="ledger"
    tabindex="0"
    data-tip="How many drops of each are in the jelly now"
    data-tip-side="top"
  >
    <div class="acid"><dt>"Acid"</dt><dd>{written(shown.acid)}</dd></div>
    <div class="alkali"><dt>"Alkali"</dt><dd>{written(shown.alkali)}</dd></div>
    <div><dt>"Difference"</dt><dd>{written(shown.difference)}</dd></div>
  </dl>
}

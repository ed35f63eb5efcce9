// What the page says about the world.
import ./secrets { Drawing }
import ./world { World }

// These are in the order that they were found.
var found: List<Drawing> = []
var secret_count = 0

pub fn take_from(world: World) {
  @secret_count = world.secrets.size
  if not world.secrets.any(secret => secret.is_found) { @found = [] }
  for secret in world.secrets {
    if secret.is_found and not @found.has(secret.drawing) { @found.push(secret.drawing) }
  }
}

pub view Secrets() {
  if @secret_count == 0 { return }

  <div class="secrets">
    <p role="status">"{@found.size} of {@secret_count} secret drawings found"</p>
    <ul>
      for drawing in @found { <li class="found">{drawing.name}</li> }
      for _ in @found.size..@secret_count { <li aria-hidden="true">"?"</li> }
    </ul>
  </div>
}

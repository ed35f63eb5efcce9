// The page's list of the secrets that have been found.
import ./secrets { Secret }

// Keeps a list of the secrets in the order that they were found. It has their places in `secrets`,
// since two may share a name.
pub fn list_found(edit found: List<Int>, secrets: [Secret]) {
  claim found.starts_with(old found)
  claim every place: Int {
    found.has(place)
      == ((old found).has(place) or (0 <= place < secrets.size and secrets[place].is_found))
  }

  claim every place: Int {
    found.count(other => other == place) <= max((old found).count(other => other == place), 1)
  }

  for place, secret in secrets {
    if secret.is_found and not found.has(place) { found.push(place) }
  }
}

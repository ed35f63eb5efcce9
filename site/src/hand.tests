import shading { vec2 }

fn uses_in(edit hand: Hand, steps: Size) -> Int {
  var uses = 0
  for _ in 0..steps { uses += hand.step(0.02).size }
  uses
}

test "a tap that's over before the next step still drips once" {
  var hand = Hand(vec2(0, 0))
  hand.aim(vec2(5, 5))
  expect uses_in(edit hand, 50) == 0

  hand.press()
  hand.leave()
  expect uses_in(edit hand, 50) == 1
}

test "a held dropper drips steadily, and sooner when it's moved on" {
  var hand = Hand(vec2(0, 0))
  hand.press()
  expect uses_in(edit hand, 50) == 5

  hand.aim(vec2(20, 0))
  expect hand.step(0.02) == [Use { tool: :juice, from: vec2(20, 0), at: vec2(20, 0) }]
}

test "a quick tap drips where it was made, though the hand moves on before the next step" {
  var hand = Hand(vec2(0, 0))
  hand.aim(vec2(5, 5))
  hand.press()
  hand.release()
  hand.aim(vec2(90, 40))
  expect hand.step(0.02) == [Use { tool: :juice, from: vec2(5, 5), at: vec2(5, 5) }]
}

test "a quick stroke of buffer ends where it was let go" {
  var hand = Hand { tool: :buffer, at: vec2(5, 5) }
  hand.press()
  hand.aim(vec2(20, 5))
  hand.release()
  hand.aim(vec2(90, 40))
  expect hand.step(0.02) == [
    Use { tool: :buffer, from: vec2(5, 5), at: vec2(5, 5) },
    Use { tool: :buffer, from: vec2(5, 5), at: vec2(20, 5) },
  ]
}

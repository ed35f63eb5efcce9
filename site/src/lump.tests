test "a lump is drawn smaller as it dissolves" (liquid: Liquid) {
  fresh = Lump { at: vec2(0, 0), liquid, turn: 0, lift: 0 }
  worn = Lump { ..fresh, age: lifetime * 0.95 }
  expect [fresh, worn].map(lump => lump.color_at(vec2(-6, 0), 0.2).a) == [1, 0]
  expect worn.color_at(vec2(0, 0), 0.2).a == 1
}

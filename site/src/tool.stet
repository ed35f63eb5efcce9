// The things that a hand can hold.
import ./cell { Liquid }

pub type Effect = drip(Liquid) | paint | lay(Liquid) | sense

pub table Tool | label: Str      | hint: Str                                    | effect: Effect {
  juice        | "Lemon juice"   | "An acid, which turns the jelly pink"        | :drip(:acid)
  suds         | "Soapy water"   | "An alkali, which turns the jelly green"     | :drip(:alkali)
  buffer       | "Secret buffer" | "It dries clear, and holds both colors back" | :paint
  slice        | "Lemon slice"   | "It leaks acid until it's all gone"          | :lay(:acid)
  bar          | "Bar of soap"   | "It leaks alkali until it's all gone"        | :lay(:alkali)
  tester       | "Tester"        | "It says how full the buffer is"             | :sense
}

// The things that a hand can hold.
import ./cell { Liquid }

pub table Tool | label: Str      | hint: Str                                    | liquid: Liquid? {
  juice        | "Lemon juice"   | "An acid, which turns the jelly pink"        | :acid
  suds         | "Soapy water"   | "An alkali, which turns the jelly green"     | :alkali
  buffer       | "Secret buffer" | "It dries clear, and holds both colors back" | none
}

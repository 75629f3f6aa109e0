import json
import ./rebind { key, mouse }

test "an input is shown as a settings page would label it" {
  everything = Modifiers { control: true, alt: true, shift: true, meta: true }
  expect key("W").text() == "W"
  expect key("S", everything).text() == "Ctrl+Alt+Shift+Meta+S"
  expect mouse("Left", Modifiers { shift: true }).text() == "Shift+Mouse Left"
  expect Input.modifier(:right_alt).text() == "Right Alt"
  expect Input.button("A").text() == "Button A"
  expect Input.axis("LeftX", :negative).text() == "LeftX-"
  expect Input.axis("LeftX", :positive).text() == "LeftX+"
}

// Players' settings files hold these, so a renamed field or case would lose their bindings.
test "each kind of input keeps its saved form" {
  everything = Modifiers { control: true, alt: true, shift: true, meta: true }
  forms: List<(Input, Text)> = [
    (key("S", everything), `{"key":["S",{"control":true,"alt":true,"shift":true,"meta":true}]}`),
    (mouse("Left"), `{"mouse":["Left",{}]}`),
    (:button("A"), `{"button":"A"}`),
    (:axis("X", :negative), `{"axis":["X","negative"]}`),
    (:modifier(:right_alt), `{"modifier":"right_alt"}`),
  ]
  (input, saved) = each(forms)
  expect json.decode<Input>(saved) == input
  expect json.decode<Input>(json.encode(input)) == input
}

test "each modifier keeps its saved name" {
  names: List<Text> = [
    "left_control", "right_control", "left_alt", "right_alt", "left_shift", "right_shift",
    "left_meta", "right_meta",
  ]
  expect names.map(name => json.decode<Input>(`{"modifier":"` + name + `"}`))
    == ModifierKey.all.map(modifier => Input.modifier(modifier))
}

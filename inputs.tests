import ./rebind { key, mouse }

test "an input is shown as a settings page would label it" {
  everything = Modifiers { control: true, alt: true, shift: true, meta: true }
  expect key("W").text() == "W"
  expect key("S", everything).text() == "Ctrl+Alt+Shift+Meta+S"
  expect mouse("Left", Modifiers { shift: true }).text() == "Shift+Mouse Left"
  expect Input.modifier(:right_alt).text() == "Right Alt"
  expect Input.button("A").text() == "Button A"
  expect Input.axis("LeftX", :negative).text() == "LeftX-"
  expect Input.axis("LeftX", :positive).text() == "LeftX+"
}

test "an event is shown with its kind and its values" {
  forms: List<(Event, Text)> = [
    (:key("W", :down), `key("W", down)`),
    (:modifier(:left_shift, :up), "modifier(left_shift, up)"),
    (:mouse("Left", :up), `mouse("Left", up)`),
    (:button("A", :down), `button("A", down)`),
    (:axis("X", -0.9), `axis("X", -0.9)`),
    (:focus_lost, "focus_lost"),
  ]
  (event, text) = each(forms)
  expect "{event}" == text
}

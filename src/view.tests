import ./samples

test "the latest invoice is shown" {
  var app = App.new(samples.biscuit()), session = ui.Session.new((80, 24))
  frame = session.render((edit provider) => with ui.View = edit provider { show(edit app) })
  expect frame.text().contains("Maple Vet 1187") and frame.text().contains("415.50")
}

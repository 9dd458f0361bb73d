test "a crowd that's still being played can't be skipped" {
  var app = App.new(7)
  app.describe("tall")
  before = app
  app.move_on()
  expect app == before
}

test "sending a winning description again earns nothing more" {
  var app = App.new(7)
  app.describe("blue")
  app.send()
  app.send()
  expect app.game.score() == 100 and not app.was_refused
}

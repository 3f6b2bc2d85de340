test "no commands move the cursor out of the cycle, or leave the parts stale" (
  commands: List<Command>,
) {
  var app = App.new(Score {})
  for command in commands {
    app.apply(command)
    expect app.cursor <= app.score.pulses.size
    expect app.parts == parts_of(app.score)
  }
}

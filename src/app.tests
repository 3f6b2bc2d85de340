test "no commands move the cursor out of the cycle" (commands: List<Command>) {
  var app = App.new(Score {})
  for command in commands {
    app.apply(command)
    expect app.cursor <= app.score.pulses.size
  }
}

test "no commands move the cursor out of the cycle, or leave the parts stale" (
  commands: List<Command>,
) {
  var app = App.new(Score {})
  for command in commands {
    app.apply(command)
    expect app.cursor <= app.score.pulses.size
    expect app.parts == parts_of(app.score)
  }
}

test "undo goes back through every change, and redo comes forward again" (commands: List<Command>) {
  var app = App.new(Score {}), scores: List<Score> = [Score {}]
  for command in commands.filter(each => each is not :undo and each is not :redo) {
    app.apply(command)
    scores.push(app.score)
  }

  scores.dedup()
  for score in reverse scores {
    expect app.score == score
    app.apply(:undo)
  }

  for score in scores {
    expect app.score == score
    app.apply(:redo)
  }
}

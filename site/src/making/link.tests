import random
import ../rules/attempt { Attempt }
import ../rules/model
import ./samples { hurry_up, roomy_tree }

test "a link that has been given out still opens" {
  given = "hdYWVhhsLSwvaE6kA-UFs7kousBe0RhwGEHAXtEYQRhCwF7RGEIYQ8Be0RhxGEFYG0Ryb3AgQiArIGtlZXAgQ"
    + "y4g4piFIENhZsOpP1gdSHVycnkgVXAgJiBSdW4gPGI-IzE8L2I-IDEwMCWlA4ut-LLM_xhkGJYYcBj6GaQBGH"
    + "EY-hj6GEEZrgEYlhhCGa4BGV4BGEOjA-UFs7kousBe0RhxGEPAXtEYQRhDwF7RGHEYQQ"
  expect read(given) == hurry_up()
}

test "a link that's cut short anywhere, or runs on, doesn't open" {
  text = write(hurry_up())
  expect open(text)?.title == hurry_up().title and open(text + "AAAA") is none
  for size in 0..text.size { expect open(text.first_bytes(size)) is none }
}

fn win_by_hints(made: Level, take attempt: Attempt) -> Int {
  for _ in 0..100 {
    match made.hint(attempt) {
      some(:try_move(move, _)) => expect attempt.play(move)
      some(:go_back(undos)) => for _ in 0..undos { attempt.undo() }
      none => break
    }
  }

  expect attempt.is_won()
  attempt.game.turns.size
}

test "if a link with one wrong character still opens, the hints win it at par" {
  set_time_limit(2m)
  text = write(hurry_up())
  for at in 0..text.size {
    for wrong in "ABCQgz5_%".bytes {
      var damaged = concat([text])
      damaged[at] = wrong
      made = open(damaged.utf8_lossy()) else continue
      expect win_by_hints(made, Attempt(made.puzzle)) == made.par
    }
  }
}

test "following the hints wins, wherever a player has wandered to" {
  set_time_limit(2m)
  made = open(write(each(hurry_up(), roomy_tree()))) else panic("both are levels")
  var dice = random.new(1)
  for length in 0..100 {
    var attempt = Attempt(made.puzzle)
    for _ in 0..length % 10 {
      choices = model.moves_from(made.puzzle.floor, model.position_of(attempt.game.memory))
      if attempt.is_won() or choices.is_empty() { break }
      expect attempt.play(choices[dice.below(choices.size)])
    }

    _ = win_by_hints(made, attempt)
  }
}

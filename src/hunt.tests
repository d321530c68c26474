import ./question { Ask }
import ./samples

fn hunt_for_the_key(ask: Ask) -> Hunt {
  (_, questions) = samples.scroll_and_questions(1)
  about_the_key = questions.first_where(posed => posed.thing == :first_key and posed.ask == ask)
  Hunt(about_the_key else panic("each thing has both sorts"))
}

test "handovers are traced one at a time, in order" {
  var search = hunt_for_the_key(each(Ask.all))
  clues = search.question.clues()
  search.mark(clues[1].stage)
  expect search.outcome == :not_next and search.last_known_stage() == search.question.start

  for clue in clues {
    expect search.hint(0) == clue.stage and search.last_known_place() == clue.from
    search.mark(clue.stage)
    expect search.outcome == :traced and search.last_known_stage() == clue.stage
    search.mark(clue.stage)
    expect search.outcome == :already_traced
  }

  expect search.traced() == clues and not search.is_solved()
}

test "a wrong answer is crossed off, and the right one reveals the trail for good" {
  var search = hunt_for_the_key(each(Ask.all))
  posed = search.question
  right = posed.choices.find(posed.answer) else panic("the answer is a choice")
  wrong = (right + 1) % 4

  search.choose(wrong)
  expect search.ruled_out.keys() == [posed.choices[wrong]] and search.traced_count == 0
  search.choose(right)
  search.choose(wrong)
  search.mark(0)
  expect search.is_solved() and search.traced() == posed.clues()
}

test "hints go round and round a finished trail" {
  var search = hunt_for_the_key(:ending)
  stages = search.question.clues().map(clue => clue.stage)
  for stage in stages { search.mark(stage) }

  var at = 0
  for stage in stages + stages {
    at = search.hint(at)
    expect at == stage
  }
}

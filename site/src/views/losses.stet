// Says what a damaged save has cost, until the next move replaces it.
import ../game
import ../progress { Loss }
import ../prose { listed }
import ../story/case { CaseNumber }

pub view Losses() {
  live words = sentences(game.loss).join(" ")

  if not @words.is_empty() { <p class="losses alert warning" role="alert">{@words}</p> }
}

fn sentences(loss: Loss) -> List<Text> {
  match loss {
    :games(cases, false) => on_cases(cases)
    :games(cases, true) =>
      on_cases(cases) + ["A saved game was lost whose number couldn't be read."]
    :everything => ["The saved games couldn't be read, so every case starts again."]
  }
}

fn on_cases(lost: [CaseNumber]) -> List<Text> {
  match lost.map(number => "{number}") {
    [] => []
    [only] => ["Case {only} was lost, as its saved moves couldn't be read. It starts again."]
    several => [
      "Cases {listed(several)} were lost, as their saved moves couldn't be read. They start again.",
    ]
  }
}

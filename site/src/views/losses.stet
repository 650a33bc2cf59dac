// Says what a damaged save has cost, until the next move replaces it.
import ../game
import ../story/account { listed }

pub view Losses() {
  live words = sentences().join(" ")

  if not @words.is_empty() { <p class="losses alert warning" role="alert">{@words}</p> }
}

fn sentences() -> List<Text> {
  if game.is_all_lost {
    return ["The saved games couldn't be read, so every case starts again."]
  }

  var said = List<Text>()
  match game.lost_cases.map(number => "{number}") {
    [] => {}
    [only] =>
      said.push("Case {only} was lost, as its saved moves couldn't be read. It starts again.")
    several => said.push(
      "Cases {listed(several)} were lost, as their saved moves couldn't be read. They start again."
    )
  }

  if game.has_nameless_loss {
    said.push("A saved game was lost whose number couldn't be read.")
  }

  said
}

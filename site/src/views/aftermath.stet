// The parish newsletter, and the whole truth.
import ../game
import ../rules/changes { Seat }
import ../rules/day { Mishap }
import ../story/gazette {
  Score, Story, caption, explanation, growers_grudge, grudge_text, headline, lead, score,
  sequel_text, stories,
}
import ../story/mishaps { happened }
import ./board { Board }
import ./portrait { Portrait }
import ./village { Village, mood_of }

// `on.pick` is sent when a card on the board is pressed.
pub view Aftermath(on.pick: Seat) {
  live news = stories(game.inquiry)
  live chair = score(game.inquiry)

  <article class="sheet gazette">
    <p class="nameplate">"The Dithering Bugle"</p>
    <div class="front">
      <div class="splash">
        <h2>{headline(@chair.standing)}</h2>
        <p>{lead(@chair.standing)}</p>
        if growers_grudge(@news) is some(grudge) { <p class="grudge">{grudge}</p> }
        <Totals news={@news} chair={@chair}/>
        <button class="primary" on.click={game.open_new_case()}>"Chair next year's inquiry"</button>
      </div>
      <Village news={@news}/>
    </div>
    <div class="stories">
      for story in @news key story.seat { <Column story={story}/> }
    </div>
  </article>
  <Truth on.pick={on.pick(value)}/>
}

view Totals(news: List<Story>, chair: Score) {
  growers = if growers_grudge(news) is none { 0 } else { 1 }
  grudges = growers + news.count(story => story.grudge is not none)

  <dl class="totals">
    <div><dt>"Treated fairly"</dt><dd>{chair.fair_text()}</dd></div>
    <div><dt>"Appeals won"</dt><dd>"{news.count(story => story.outcome.wins_appeal())}"</dd></div>
    <div>
      <dt>"Resignations"</dt>
      <dd>"{news.count(story => story.outcome is :resigns | :forced_out)}"</dd>
    </div>
    <div><dt>"Grudges"</dt><dd>"{grudges}"</dd></div>
    if chair.excuses is some(excuses) {
      <div>
        <dt>
          if excuses.total == 0 { "False excuses" } else { "False excuses caught" }
        </dt>
        <dd>{excuses.text()}</dd>
      </div>
    }
  </dl>
}

view Column(story: Story) {
  <section class="story">
    <header>
      <Portrait villager={game.case.people[story.seat].villager} mood={mood_of(story)}/>
      <div>
        <span class="fairness" class.unfair={not story.outcome.is_fair}>
          if story.outcome.is_fair { "Fair" } else { "Unfair" }
        </span>
        <h3>"{game.case.name(story.seat)} {caption(story.outcome)}"</h3>
      </div>
    </header>
    <p class="news">{story.text}</p>
    if sequel_text(game.case, story) is some(sequel) { <p class="sequel">{sequel}</p> }
    if story.grudge is some(target) {
      <p class="grudge">{grudge_text(game.case, story.seat, target)}</p>
    }
  </section>
}

view Truth(on.pick: Seat) {
  <div class="desk">
    <section class="sheet truth">
      <h2>"What really happened"</h2>
      for mishap in Mishap.all {
        <p><strong>"{happened(mishap)}."</strong> " {explanation(game.case, mishap)}"</p>
      }
      <p class="muted">
        "A solid arrow was a real cause, and a crossed one led nowhere. Press a card to reenact the day without it, off the record."
      </p>
    </section>
    <section class="sheet pinboard" aria-label="What really led to what">
      <Board seen={[]} on.pick={on.pick(value)}/>
    </section>
  </div>
}

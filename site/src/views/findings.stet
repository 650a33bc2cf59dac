// Where the chair makes a finding on each person, and publishes the report.
import icons { Icon }
import widgets/dialog
import ../game
import ../rules/changes { Changes, Seat }
import ../rules/verdict { Finding }
import ../story/case { all_seats }
import ../story/report { label, paragraphs }
import ../warnings
import ./layout { Layout }
import ./portrait { Mood, Portrait }

pub view Findings(on.publish) {
  live heard = Layout(game.inquiry).reading_order().filter(seat => game.inquiry.has_confessed(seat))

  action publish() {
    skip if running

    (number, seen) = (game.number, game.played_moves)
    is_sure = await dialog.confirm("Publish your findings?", detail: warning(), accept: "Publish")
    if game.has_changed(number, seen) { return warnings.say_not_published() }
    if not is_sure { return }
    game.play(:publish_report)
    on.publish()
  }

  <div class="desk">
    <section class="sheet people" aria-label="Findings">
      <p class="rule">
        <Icon name={icons.scale}/>
        <span>
          "Everyone you blame will appeal, and will win unless the record shows that they mattered. "
          <strong>"Alone"</strong> " means that changing just their decision saves the marrows. "
          <strong>"In a pair"</strong>
          " means that it takes a second change too, which fails by itself."
        </span>
      </p>
      if not game.inquiry.is_published {
        <p class="rule"><Icon name={icons.undo_2}/>"To withdraw a finding, press it again."</p>
      }
      for seat in @heard { <Person seat={seat}/> }
      if @heard.is_empty() {
        <p class="muted">"Nobody has owned up to anything yet. Try the witnesses."</p>
      }
    </section>
    <article class="sheet report">
      <p class="kicker">"Upper Dithering Parish Council"</p>
      <h2>"Report on the Events of the Flower Show"</h2>
      <ol>
        for i, paragraph in paragraphs(game.inquiry) key i { <li>{paragraph}</li> }
      </ol>
      if game.inquiry.is_published {
        <p class="published">"Published"</p>
      } else {
        <button class="primary" on.click={publish()}>
          <Icon name={icons.stamp}/>"Publish the report"
        </button>
      }
    </article>
  </div>
}

fn warning() -> Text {
  undecided = all_seats.count(seat => game.inquiry.findings[seat] == :open)
  final = "They can't be changed afterward, and no later reenactment will count."
  if undecided == 0 { return final }
  "You've made no finding on {undecided} of the nine people involved. {final}"
}

table mood_at(finding: Finding) -> Mood {
  :open              => :calm
  :no_difference     => :glad
  :in_pair or :alone => :sorry
}

view Person(seat: Seat) {
  name = game.case.name(seat)
  found = game.inquiry.findings[seat]

  <div class="person">
    <Portrait villager={game.case.people[seat].villager} mood={mood_at(found)}/>
    <div class="about">
      <p><strong>{name}</strong> " {game.case.script(seat).did}."</p>
      <Results seat={seat}/>
    </div>
    <div class="choices" role="group" aria-label="Finding on {name}">
      for finding in [Finding.no_difference, :in_pair, :alone] {
        <button
          class="choice-{finding.name}"
          aria-label="{name}: {label(finding)}"
          aria-pressed={finding == found}
          disabled={game.inquiry.is_published}
          on.click={game.play(:find(seat, if finding == found { :open } else { finding }))}
        >
          {label(finding)}
        </button>
      }
    </div>
  </div>
}

// The reenactments that changed this person's decision. Weighing them is the chair's job.
view Results(seat: Seat) {
  held = game.inquiry.record.held.filter(changes => changes.has(seat))

  <p class="results">
    if held.is_empty() { <span>"Never reenacted"</span> }
    for i, changes in held key i {
      if game.case.day.is_saved_by(changes) {
        <span class="saved">"{company(seat, changes)}: saved"</span>
      } else {
        <span class="flattened">"{company(seat, changes)}: flattened"</span>
      }
    }
  </p>
}

fn company(seat: Seat, changes: Changes) -> Text {
  if changes.first_where(other => other != seat) is some(other) {
    "With {game.case.name(other)}"
  } else {
    "Alone"
  }
}

// The bench of witnesses, and the one who is being questioned.
import icons { Icon }
import ../game
import ../rules/changes { Seat, seat_count }
import ../rules/inquiry { Question, named_by }
import ../story/testimony { answer, showdown, wording }
import ./confronting { Confronting }
import ./portrait { Mood, Portrait }

pub view Hearing(edit witness: Seat, on.finish) {
  live next =
    game.inquiry.summoned.first_where(seat => not game.inquiry.questions_left(seat).is_empty())
  live is_finished_with = game.inquiry.questions_left(@witness).is_empty()

  // A question's button goes once it's been asked, so the focus moves on to the next thing to do.
  fn focus_next_step() {
    if game.inquiry.questions_left(@witness).first() is some(question) {
      Window.focus("ask-{question.name}")
    } else {
      Window.focus("move-on")
    }
  }

  fn move_on() {
    @witness = @next else return on.finish()
    focus_next_step()
  }

  <Bench witness={edit @witness}/>
  <section class="box sheet" aria-label="Witness box">
    <Introduction seat={@witness}/>
    <ol aria-live="polite">
      for question in Question.all {
        <li key={@witness}>
          <Exchange seat={@witness} question={question} on.ask={focus_next_step()}/>
        </li>
      }
      if showdown(game.inquiry, @witness) is some(said) {
        <li key={@witness} class="showdown">
          <p class="asked">{said.challenge}</p>
          for i, words in said.replies key i { <blockquote class="speech">{words}</blockquote> }
          <p class="clerk">{said.ruling}</p>
        </li>
      }
    </ol>
    if game.inquiry.is_open_to_confrontation(@witness) {
      <Confronting key={@witness} seat={@witness} on.confront={focus_next_step()}/>
    }
    if not @is_finished_with {
      <button
        class="ask-the-rest"
        on.click={
          ask_the_rest(@witness)
          focus_next_step()
        }
      >
        <Icon name={icons.messages_square}/>"Ask all remaining questions"
      </button>
    } else if not game.inquiry.is_published {
      <button id="move-on" class="primary" on.click={move_on()}>
        if @next is some(seat) { "Call {game.case.name(seat)}" } else { "On to the reenactments" }
        <Icon name={icons.arrow_right}/>
      </button>
    }
  </section>
}

fn ask_the_rest(seat: Seat) {
  for question in game.inquiry.questions_left(seat) { game.play(:ask(seat, question)) }
}

view Bench(edit witness: Seat) {
  <div class="bench" role="group" aria-label="Witnesses">
    for seat in game.inquiry.summoned {
      left = game.inquiry.questions_left(seat).size
      <button
        class="plain"
        aria-label="{game.case.name(seat)}, {left.with_noun("question", "questions")} left"
        aria-pressed={seat == @witness}
        on.click={@witness = seat}
      >
        <Portrait villager={game.case.people[seat].villager}/>
        if left > 0 { <span class="count">"{left}"</span> }
        <span class="name">{game.case.name(seat)}</span>
      </button>
    }
    for _ in game.inquiry.summoned.size..seat_count {
      <span class="vacant" aria-hidden="true">"?"</span>
    }
  </div>
}

view Introduction(seat: Seat) {
  villager = game.case.people[seat].villager
  mood: Mood = if game.inquiry.has_asked(seat, :who_else) {
    :cross
  } else if game.inquiry.has_confessed(seat) {
    :sorry
  } else {
    :calm
  }

  <header>
    <Portrait villager={villager} mood={mood}/>
    <div>
      <h2>{villager.called} " " <small>{villager.role}</small></h2>
      <p class="speech">"“{villager.voice().greeting}”"</p>
    </div>
  </header>
}

view Exchange(seat: Seat, question: Question, on.ask) {
  if game.inquiry.knows(seat, question) {
    <p class="asked">{wording(question)}</p>
    <blockquote class="speech">
      <span class="answer">{answer(game.case, seat, question)}</span>
      if named_by(game.case, seat, question) is some(named) {
        <Portrait villager={game.case.people[named].villager}/>
      }
    </blockquote>
  } else {
    <button
      id="ask-{question.name}"
      class="question"
      disabled={not game.inquiry.allows(:ask(seat, question))}
      on.click={
        game.play(:ask(seat, question))
        on.ask()
      }
    >
      <Icon name={icons.message_circle}/>
      {wording(question)}
    </button>
  }
}

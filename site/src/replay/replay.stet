// A finished breakfast, played back to show what the evidence supported after each drop.
import icons { Icon }
import ../app { Layout }
import ../judge
import ../rules/breakfast { Breakfast }
import ../rules/costs { Turn }
import ../rules/evidence { Odds }
import ../rules/toast { Luck }
import ../saved
import ../words
import ./account { Account }
import ./chart { Chart }
import ./moves { Moves }
import ./standings { Standings }

const time_per_drop = 900ms

view Replay(number: Size) at "/breakfasts/{number}" in Layout {
  <title>"Breakfast {number} · Butter Side Down"</title>
  <main class="sheet">
    if saved.breakfasts.get(number - 1) is some(breakfast) {
      <header>
        <hgroup>
          <h1>"Breakfast {number}: it was {breakfast.unlucky.label}"</h1>
          <p class="verdict">{words.judgment(breakfast)}</p>
          <p class="lesson">{words.biggest_cost(judge.costs_of(breakfast))}</p>
        </hgroup>
        <a class="button primary" href="/">"Back to the table"</a>
      </header>
      turns = judge.turns_of(breakfast.seen)
      <Player key={breakfast} breakfast={breakfast} turns={turns}/>
      <div class="reckoning">
        <Account breakfast={breakfast}/>
        <Moves turns={turns}/>
      </div>
    } else {
      <h1>"There's no replay of breakfast {number} in this browser."</h1>
      <a href="/">"Back to the table"</a>
    }
  </main>
}

view Player(breakfast: Breakfast, turns: List<Turn>) {
  var step: Int = breakfast.seen.falls.size
  var is_playing = false

  live last_step = breakfast.seen.falls.size
  live history = evidence.history(breakfast.seen)

  task play {
    run while @is_playing

    while @step < @last_step {
      await sleep(time_per_drop)
      @step += 1
    }

    @is_playing = false
  }

  fn play_or_pause() {
    if not @is_playing and @step == @last_step { @step = 0 }
    @is_playing = not @is_playing
  }

  fn go_to(wanted: Int) { (@step, @is_playing) = (wanted, false) }

  <section class="panel player">
    <div class="film">
      <h2>"What the evidence supported"</h2>
      <p class="legend">
        <span>{setup(breakfast.seen.luck)}</span>
        <span><i class="swatch costly"></i>"A drop that cost points"</span>
      </p>
      <div class="chart">
        <Chart breakfast={breakfast} turns={turns} history={@history} step={@step}/>
      </div>
      <div class="transport">
        <button class="play" disabled={@last_step == 0} on.click={play_or_pause()}>
          if @is_playing {
            <Icon name={icons.pause}/> "Pause"
          } else {
            <Icon name={icons.play}/> "Play"
          }
        </button>
        <button
          class="icon"
          aria-label="Previous drop"
          disabled={@step == 0}
          on.click={go_to(@step - 1)}
        >
          <Icon name={icons.chevron_left}/>
        </button>
        <input
          type="range"
          aria-label="Drop"
          min="0"
          max={@last_step}
          disabled={@last_step == 0}
          value={@step}
          on.input={go_to(value)}
        />
        <button
          class="icon"
          aria-label="Next drop"
          disabled={@step == @last_step}
          on.click={go_to(@step + 1)}
        >
          <Icon name={icons.chevron_right}/>
        </button>
      </div>
      <div class="caption" role="status">
        <p>{caption(breakfast, @history, @step)}</p>
        if @step > 0 {
          <p class="judged">{judged("That drop", turns[@step - 1])}</p>
        }
        if @step == @last_step {
          <p class="judged">{judged("Stopping here", turns[@step])}</p>
        }
      </div>
    </div>
    <Standings breakfast={breakfast} odds={@history[@step]} step={@step}/>
  </section>
}

fn setup(luck: Luck) -> Text {
  "{luck.label} luck: one slice lands butter down {luck.factor} in {luck.out_of()}, and the rest 1 in {luck.out_of()}."
}

fn caption(breakfast: Breakfast, history: [Odds], step: Int) -> Text {
  if step == 0 {
    return "Before any drop, each slice has the same chance, 1 in 6."
  }

  seen = breakfast.seen
  slice = seen.falls[step - 1].slice
  effect = match seen.falls[step - 1].landing {
    :butter_down => "down, which multiplied"
    :butter_up => "up, which divided"
  }

  before = words.chance(history[step - 1].percent(slice))
  after = words.chance(history[step].percent(slice))
  "Drop {step} of {seen.falls.size}: {slice.label} landed butter side {effect} its odds by {seen.luck.factor}. Its chance went from {before} to {after}."
}

fn judged(what: Str, turn: Turn) -> Text {
  best = words.choice_of(turn.prices.best_moves())
  "{what} cost {words.points(turn.cost())}. The best move was to {best}."
}

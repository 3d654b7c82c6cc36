// The screen that explains the game.
import ../app { Layout }
import ../rules/breakfast { crumb_points }
import ../rules/costs { Cause }
import ../rules/toast { Luck }
import ./honesty_curve { HonestyCurve }

view Help() at "/help" in Layout {
  <title>"How it works · Butter Side Down"</title>
  <main class="sheet">
    <header>
      <hgroup>
        <h1>"How it works"</h1>
        <p>
          "Six slices look alike. One, picked at random, lands butter side down more often than the rest."
        </p>
      </hgroup>
      <a class="button primary" href="/">"Back to the table"</a>
    </header>
    <div class="steps">
      <Dropping/>
      <Betting/>
      <Learning/>
    </div>
    <ParAndCosts/>
    <HonestyCurve/>
  </main>
}

view Dropping() {
  <section class="panel">
    <h2>"1. Drop"</h2>
    <p>
      "Pick a slice, or press a key from 1 to 6. Each drop costs a crumb, and no slice's odds change during a breakfast. Before the first drop, you can choose how bad the luck is."
    </p>
    <ul>
      for luck in Luck.all {
        <li>
          <b>"{luck.label}: "</b>
          "{luck.factor} in {luck.out_of()} against 1 in {luck.out_of()}, {luck.crumbs} crumbs"
        </li>
      }
    </ul>
  </section>
}

view Betting() {
  <section class="panel">
    <h2>"2. Bet"</h2>
    <p>
      "Stop whenever you like, and spread 100% across the slices. The slices that you haven't set split what's left. Your score starts at 5,000."
    </p>
    <ul>
      <li>"Each percent on the unlucky slice wins 100."</li>
      <li>"Each share costs half its square, so a share of 60% costs 1,800."</li>
      <li>"Each crumb that you kept wins {crumb_points}."</li>
    </ul>
    <p>
      <b>"Copy the cat"</b>
      " sets the sliders to the cat's bet on the falls so far, for you to adjust or place. That counts as asking the cat, so the breakfast is practice."
    </p>
  </section>
}

view Learning() {
  <section class="panel">
    <h2>"3. Find out"</h2>
    <p>
      "The cat sees just what you see, and doesn't know the answer. It starts the slices level. With sneaky luck, it triples a slice's odds for each butter down, and divides them by three for each butter up. That's Bayes' rule, and it's what \"the evidence\" means here."
    </p>
    <p>"You can beat the cat by luck, but not on average."</p>
  </section>
}

table what_it_counts(cause: Cause) -> Str {
  :slices   => "the drops made when stopping wasn't a best move."
  :going_on => "the other drops."
  :stopping => "the final stop."
  :bet      => "what it gave up on average, beside the cat's."
}

// This can be read in the middle of a round, so it doesn't say how best play goes about it.
view ParAndCosts() {
  <section class="panel par">
    <div>
      <h2>"Par and the costs"</h2>
      <p>
        <b>"Best play"</b>
        " is the way of dropping and stopping with the highest average score, crumbs included, ending in the cat's bet. It knows only the stated luck, the falls so far and the crumbs left. "
        <b>"Par"</b>
        " is its average from the start of a breakfast."
      </p>
      <p>
        "A move is a drop or the final stop. Its "
        <b>"cost"</b>
        " is how far it lowers that average, to the nearest point, even if you play best from then on. How the toast lands makes no difference to it. Any move that costs 0 is a best move, and the cat names them all if you ask it."
      </p>
    </div>
    <div>
      <p>"A breakfast has four costs."</p>
      <ul>
        for cause in Cause.all { <li><b>"{cause.label}: "</b>{what_it_counts(cause)}</li> }
      </ul>
      <p>
        "Par, less the four costs, plus luck, is your score. Some of that luck is in which slice it was, and the rest is in the falls."
      </p>
    </div>
  </section>
}

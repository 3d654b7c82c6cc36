// The screen that explains the game.
import ../app { Layout }
import ../rules/breakfast { crumb_points }
import ../rules/toast { Luck }
import ./honesty_curve { HonestyCurve }

view Help() at "/help" in Layout {
  <title>"How it works · Butter Side Down"</title>
  <main class="sheet">
    <header>
      <hgroup>
        <h1>"How it works"</h1>
        <p>
          "Six slices look alike. One, picked at random, lands butter side down more often than the rest."
        </p>
      </hgroup>
      <a class="button primary" href="/">"Back to the table"</a>
    </header>
    <div class="steps">
      <Dropping/>
      <Betting/>
      <Learning/>
    </div>
    <HonestyCurve/>
  </main>
}

view Dropping() {
  <section class="panel">
    <h2>"1. Drop"</h2>
    <p>
      "Pick a slice, or press a key from 1 to 6. Each drop costs a crumb, and no slice's odds change during a breakfast. Before the first drop, you can choose how bad the luck is."
    </p>
    <ul>
      for luck in Luck.all {
        <li>
          <b>"{luck.label}: "</b>
          "{luck.factor} in {luck.out_of()} against 1 in {luck.out_of()}, {luck.crumbs} crumbs"
        </li>
      }
    </ul>
  </section>
}

view Betting() {
  <section class="panel">
    <h2>"2. Bet"</h2>
    <p>
      "Stop whenever you like, and spread 100% across the slices. The slices that you haven't set split what's left. Your score starts at 5,000."
    </p>
    <ul>
      <li>"Each percent on the unlucky slice wins 100."</li>
      <li>"Each share costs half its square, so a share of 60% costs 1,800."</li>
      <li>"Each crumb that you kept wins {crumb_points}."</li>
    </ul>
  </section>
}

view Learning() {
  <section class="panel">
    <h2>"3. Find out"</h2>
    <p>
      "The cat sees just what you see, and doesn't know the answer. It starts the slices level. With sneaky luck, it triples a slice's odds for each butter down, and divides them by three for each butter up. That's Bayes' rule, and it's what \"the evidence\" means here."
    </p>
    <p>"You can beat the cat by luck, but not on average."</p>
  </section>
}

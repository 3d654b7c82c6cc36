// Par, less the four costs, plus luck, is the score.
import ../judge
import ../rules/breakfast { Breakfast }
import ../rules/costs { Cause }
import ../words

pub view Account(breakfast: Breakfast) {
  live account = judge.account_of(breakfast)

  <section class="panel account">
    <h2>"From par to your score"</h2>
    <p class="legend">"Par is what best play scores on average, at this luck."</p>
    <dl>
      <Line kind="whole" label="Par" figure={@account.par.with_commas()}/>
      for cause in Cause.all {
        <Line kind="cost" label={cause.label} figure={words.signed(-@account.costs.of(cause))}/>
      }
      <Line kind="luck" label="Luck" figure={words.signed(@account.luck())}/>
      <Line
        kind="part"
        label="from which slice it was"
        figure={words.signed(@account.luck_of_the_slice)}
      />
      <Line kind="part" label="from the falls" figure={words.signed(@account.luck_of_the_falls)}/>
      <Line kind="whole" label="Your score" figure={breakfast.score().with_commas()}/>
    </dl>
    <p class="legend">"The cat scored {breakfast.cat_score().with_commas()}."</p>
  </section>
}

view Line(kind: Literal, label: Str, figure: Str) {
  <div class={kind}><dt>{label}</dt><dd>{figure}</dd></div>
}

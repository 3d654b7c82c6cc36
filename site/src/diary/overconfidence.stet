// The screen that sums up every breakfast so far.
import ../app { Layout }
import ../rules/confidence { average_tolerance }
import ../rules/diary { Entry, Group }
import ../rules/toast { Luck }
import ../saved
import ../words
import ./bands { Bands }
import ./ledger { Ledger }
import ./shortfall { Shortfall }
import ./timeline { Timeline }

view Overconfidence() at "/charts" in Layout {
  var level: Luck? = none

  live at_any_level = diary.entries(saved.breakfasts)
  live entries = diary.at_level(@at_any_level, @level)
  live charted = diary.charted(@entries)
  live overall = diary.group(@charted)

  <title>"Your charts · Butter Side Down"</title>
  <main class="sheet">
    <Levels level={edit @level}/>
    <header>
      <hgroup>
        <h1>
          {@overall.map(group => headline(group.average.gap())) else "Are you overconfident?"}
        </h1>
        <p>{basis(@charted.size, @entries.size - @charted.size, @level)}</p>
        if @overall is not none {
          <p>
            "When shares tie within a percent, your favorite is the tied slice that the falls made likeliest, and equally likely ones are averaged."
          </p>
        }
      </hgroup>
      <a class="button primary" href="/">"Back to the table"</a>
    </header>
    if @overall is some(group) {
      <Figures group={group} entries={@entries}/>
    }
    <div class="charts">
      <Timeline entries={@charted}/>
      <Bands entries={@charted}/>
    </div>
    <Shortfall entries={@charted}/>
    if not saved.breakfasts.is_empty() {
      <Ledger key={@level} entries={@entries}/>
    }
  </main>
}

view Levels(edit level: Luck?) {
  <div class="segmented levels" role="group" aria-label="Which luck to show">
    <button aria-pressed={@level is none} on.click={@level = none}>"All"</button>
    for luck in Luck.all {
      <button aria-pressed={@level == luck} on.click={@level = luck}>{luck.label}</button>
    }
  </div>
}

fn headline(gap: Int) -> Text {
  if gap >= average_tolerance { return "You're overconfident by {gap} percentage points" }
  if gap <= -average_tolerance { return "You're too cautious by {-gap} percentage points" }
  "On average, you're as sure as the evidence"
}

fn basis(counted: Int, practice: Int, level: Luck?) -> Text {
  left_out = if practice == 0 { "" } else { " Breakfasts where you asked the cat are left out." }
  at_level = if level is some(luck) { " at {luck.name} luck" } else { "" }
  if counted == 0 and level is not none {
    return "There are no breakfasts to chart{at_level}.{left_out}"
  }

  if counted == 0 {
    return "Place a bet, and these charts will begin to tell you.{left_out}"
  }

  "That goes by the biggest share of each bet, over {counted.with_noun("breakfast", "breakfasts")}{at_level}.{left_out}"
}

view Figures(group: Group, entries: List<Entry>) {
  live lead = diary.lead_over_cat(entries)
  live lead_without_luck = -diary.total_cost_of_bets(entries)

  <dl class="figures">
    <div>
      <dt>"You said"</dt>
      <dd>"{group.average.claimed.rounded()}%"</dd>
      <dd>"The share on your favorite slice, on average."</dd>
    </div>
    <div>
      <dt>"The evidence said"</dt>
      <dd>{words.chance(group.average.supported.rounded())}</dd>
      <dd>"The chance that the falls gave that same slice."</dd>
    </div>
    <div>
      <dt>"It came true"</dt>
      <dd>"{group.average.came_true.rounded()}%"</dd>
      <dd>"Luck sways this for the first few dozen breakfasts."</dd>
    </div>
    <div>
      <dt>"Against the cat"</dt>
      <dd>{words.signed(@lead)}</dd>
      <dd>
        "Points in all. With the luck taken out, it would be {words.signed(@lead_without_luck)}."
      </dd>
    </div>
  </dl>
}

// The bar along the bottom of the kitchen, in each part of a breakfast.
import widgets/dialog
import ../art/saucer { Saucer }
import ../rules/breakfast { Breakfast, crumb_points }
import ../rules/falls { Seen }
import ../saved
import ./draft

const what_asking_does = "The cat will show the odds and name the best moves after every drop. This breakfast then counts as practice, and stays off your charts."

fn ask_the_cat(detail: Str = what_asking_does, accept: Str = "Show the odds") {
  asked_at = saved.progress
  if await dialog.confirm("Ask the cat?", detail: detail, accept: accept) {
    saved.ask_the_cat(asked_at)
  }
}

fn copy_the_cat() {
  if not saved.is_practice {
    detail = "To copy the cat's bet, you have to ask it. {what_asking_does}"
    await ask_the_cat(detail: detail, accept: "Ask and copy")
  }

  saved.copy_the_cat()
}

pub view WhileDropping(seen: Seen) {
  fn stop() {
    draft.open()
    Window.focus("share-alfie")
  }

  <footer>
    <Crumbs seen={seen}/>
    <div class="buttons">
      <button disabled={saved.is_practice} on.click={await ask_the_cat()}>"Ask the cat"</button>
      <MainButton on.press={stop()}>"Stop and bet"</MainButton>
    </div>
  </footer>
}

pub view WhileBetting(seen: Seen) {
  fn place_bet() {
    saved.settle(draft.bet)
    Window.focus("main-button")
  }

  <footer>
    <Crumbs seen={seen}/>
    <div class="buttons crowded">
      <button disabled={seen.crumbs_left() == 0} on.click={draft.close()}>"Keep dropping"</button>
      <button disabled={draft.is_even} on.click={draft.even_out()}>"Even it out"</button>
      <button on.click={await copy_the_cat()}>"Copy the cat"</button>
      <MainButton on.press={place_bet()}>"Place bet"</MainButton>
    </div>
  </footer>
}

pub view Afterward(breakfast: Breakfast) {
  <footer>
    <Score who="You" swatch="butter" total={breakfast.score()} bonus={breakfast.crumb_bonus()}/>
    <Score
      who="The cat, by the evidence"
      swatch="evidence"
      total={breakfast.cat_score()}
      bonus={breakfast.crumb_bonus()}
    />
    <div class="buttons">
      <a class="button" href="/breakfasts/{saved.breakfasts.size}">"See the replay"</a>
      <MainButton on.press={saved.deal(breakfast.seen.luck)}>"Next breakfast"</MainButton>
    </div>
  </footer>
}

view MainButton(children: view(), on.press) {
  <button class="primary" id="main-button" on.click={on.press()}>children()</button>
}

view Crumbs(seen: Seen) {
  <div class="purse">
    <Saucer crumbs={seen.crumbs_left()}/>
    <p>
      <strong class="crumbs">"{seen.crumbs_left().with_noun("crumb", "crumbs")} left"</strong>
      <small>"Each one that you keep is worth {crumb_points} points."</small>
    </p>
  </div>
}

view Score(who: Str, swatch: Literal, total: Int, bonus: Int) {
  <p class="score">
    <small><i class="swatch {swatch}"></i>{who}</small>
    <strong>"{total.with_commas()} points"</strong>
    <small class="sum">"{(total - bonus).with_commas()} + {bonus.with_commas()} for crumbs"</small>
  </p>
}

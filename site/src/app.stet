// The frame around every screen, the fair die, and the rules that all of their handlers keep.
import calls { CallError }
import router
import widgets/dialog
import ./diary/overconfidence
import ./die { Die }
import ./help/help
import ./questions { Questions }
import ./replay/replay
import ./rules/game { Game }
import ./rules/round { Round }
import ./rules/toast { die_faces, slice_count }
import ./saved
import ./table/dropping
import ./table/table

// It's private, so no other file can throw it except through the port, where a test sees the throw.
type FairDie {}

FairDie is Die {
  fn throw(self, faces: Int) -> Int {
    // A throw is one of the browser's random numbers, just as it came.
    claim Random.below.calls.size == 1
    claim last Random.below(faces) returned face and result == face

    Random.below(faces)
  }
}

with Die = FairDie {}

// Nothing else is left to chance.
claim never uses Random except [Die.throw]

// Every drop uses a roll of the whole die, just as it fell.
claim before Round.drop(_, _, roll) { FairDie.throw(_, die_faces) returned roll }

// Every round's unlucky slice is drawn at random as it's dealt, however the deal comes about.
claim before Round.new(_, unlucky) { saved.random_slice returned unlucky }

// That draw is a face of the fair die, and not of one that some other file provides.
claim before Round.new(_, unlucky) {
  any FairDie.throw(_, faces) returned face { faces == slice_count and face == Int(unlucky) }
}

// Nothing can peek at the unlucky slice by settling a copy of the round, or by dropping from one.
claim never uses Round.settle except [saved.settle]
claim never uses Round.drop except [saved.drop]

// A drop or a yes to the cat reaches the saved game only once it's found to be at the same round.
claim before Game.drop(_, _, _) { Game.is_still_at returned true }
claim before Game.ask_the_cat(_) { Game.is_still_at returned true }

// A round is made practice, or the breakfasts erased, only once the player has said yes.
claim before Game.ask_the_cat(_) { dialog.confirm returned true }
claim before Game.forget_breakfasts(_, _) { dialog.confirm returned true }

pub view Layout(children: view()) {
  live section = router.segments().first() else ""

  <div class="page light" on.keydown={if @section == "" { dropping.press(event) }}>
    <header class="masthead">
      <a href="/"><img src="/toast.svg" alt="" width="34" height="34"/>"Butter Side Down"</a>
      <nav>
        <a href="/" aria-current={if @section == "" { "page" }}>
          "The table"
        </a>
        <a href="/charts" aria-current={if @section == "charts" { "page" }}>
          "Your charts"
        </a>
        <a href="/help" aria-current={if @section == "help" { "page" }}>
          "How it works"
        </a>
      </nav>
    </header>
    if saved.is_unreadable {
      <p class="alert danger" role="alert">
        "The game that was saved in this browser can't be read. If you play on, you start again without your earlier breakfasts."
      </p>
    }
    children()
    <Questions/>
  </div>
}

view NotFound(_error: CallError) at else in Layout {
  <title>"Not found"</title>
  <main class="empty"><h1>"There's no toast here."</h1><a href="/">"Back to the table"</a></main>
}

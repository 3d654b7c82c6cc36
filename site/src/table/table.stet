// The breakfast table, where the game is played.
import ../app { Layout }
import ../judge
import ../rules/breakfast { Breakfast }
import ../rules/evidence
import ../rules/toast { Slice }
import ../saved
import ../words
import ./controls
import ./draft
import ./dropping
import ./place { Place }
import ./remarks
import ./sticks { BetBar, BetSlider, EvidenceBar, Sticks }
import ./wall { Wall }

type Phase = dropping | betting | settled(Breakfast)

live phase: Phase = if not saved.is_playing and saved.breakfasts.last() is some(last) {
  :settled(last)
} else if draft.is_open {
  :betting
} else {
  :dropping
}

live number = saved.breakfasts.size + (if saved.is_playing { 1 } else { 0 })

live title = if saved.is_practice {
  "Breakfast {@number}, for practice"
} else {
  "Breakfast {@number}"
}

live odds = evidence.odds(saved.seen)
live shows_hint = dropping.is_allowed and saved.seen.falls.is_empty() and not saved.is_practice
live can_choose_luck = saved.is_playing and saved.can_deal
live revealed = if @phase is :settled(breakfast) { some(breakfast.unlucky) } else { none }

live remark = match @phase {
  :dropping => remarks.while_dropping(saved.seen)
  :betting => remarks.while_betting
  :settled(breakfast) => remarks.after(breakfast)
}

live lesson: Text? = if @phase is :settled(breakfast) {
  words.biggest_cost(judge.costs_of(breakfast))
} else if saved.is_practice {
  "Best move: {words.choice_of(judge.best_moves(saved.seen))}."
} else {
  none
}

view Table() at "/" in Layout {
  // Without this, the slices would fall again on the way back from another screen.
  task arrive { dropping.set_still() }

  <title>"Butter Side Down"</title>
  <main class="kitchen">
    <Wall
      seen={saved.seen}
      title={@title}
      remark={@remark}
      lesson={@lesson}
      can_choose={@can_choose_luck}
      on.choose={saved.deal(value)}
    />
    <div class="table">
      <Scenery/>
      <ul class="places">
        for slice in Slice.all {
          <Place
            slice={slice}
            seen={saved.seen}
            tumbles={dropping.tumbles[Int(slice)]}
            can_drop={dropping.is_allowed}
            is_revealed={@revealed == slice}
            on.drop={dropping.drop(slice)}
          >
            <UnderTheTable slice={slice}/>
          </Place>
        }
      </ul>
      if @shows_hint { <p class="hint">"↑ Pick a slice to drop it ↑"</p> }
    </div>
    match @phase {
      :dropping => <controls.WhileDropping seen={saved.seen}/>
      :betting => <controls.WhileBetting seen={saved.seen}/>
      :settled(breakfast) => <controls.Afterward breakfast={breakfast}/>
    }
  </main>
}

view UnderTheTable(slice: Slice) {
  <Sticks>
    match @phase {
      :dropping => {}
      :betting => <BetSlider bet={draft.bet} slice={slice} on.set={draft.set(slice, value)}/>
      :settled(breakfast) => <BetBar percent={breakfast.bet.on(slice)}/>
    }
    if @phase is :settled(_) or saved.is_practice { <EvidenceBar percent={@odds.percent(slice)}/> }
  </Sticks>
}

view Scenery() {
  <div class="scenery">
    <i class="cloth"></i>
    <i class="skirt"></i>
    <i class="legs"></i>
    <i class="floor"></i>
  </div>
}

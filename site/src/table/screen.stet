// The breakfast table, where the game is played.
import ../rules/breakfast { Breakfast }
import ../rules/toast { Slice }
import ../saved
import ./controls
import ./draft
import ./place { Place }
import ./remarks
import ./sticks { BetSlider, Comparison }
import ./wall { Wall }

type Phase = dropping | betting | settled(Breakfast)

live phase: Phase = if saved.round is none and saved.breakfasts.last() is some(last) {
  :settled(last)
} else if draft.is_open {
  :betting
} else {
  :dropping
}

live number = saved.breakfasts.size + (if saved.round is none { 0 } else { 1 })
live can_drop = @phase is :dropping and saved.seen.crumbs_left() > 0
live can_choose_luck = saved.round is not none and saved.can_deal
live revealed = if @phase is :settled(breakfast) { some(breakfast.unlucky) } else { none }

live remark = match @phase {
  :dropping => remarks.while_dropping(saved.seen)
  :betting => remarks.while_betting
  :settled(breakfast) => remarks.after(breakfast)
}

pub view Table() {
  var tumbles = [0; 6]

  fn drop(slice: Slice) {
    saved.drop(slice)
    @tumbles[Int(slice)] += 1
  }

  <main class="kitchen">
    <Wall
      seen={saved.seen}
      number={@number}
      remark={@remark}
      can_choose={@can_choose_luck}
      on.choose={saved.deal(value)}
    />
    <div class="table">
      <Scenery/>
      <ul class="places">
        for slice in Slice.all {
          <Place
            slice={slice}
            seen={saved.seen}
            tumbles={@tumbles[Int(slice)]}
            can_drop={@can_drop}
            is_revealed={@revealed == slice}
            on.drop={drop(slice)}
          >
            <UnderTheTable slice={slice}/>
          </Place>
        }
      </ul>
    </div>
    match @phase {
      :dropping => <controls.WhileDropping seen={saved.seen}/>
      :betting => <controls.WhileBetting seen={saved.seen}/>
      :settled(breakfast) => <controls.Afterward breakfast={breakfast}/>
    }
  </main>
}

view UnderTheTable(slice: Slice) {
  match @phase {
    :dropping => {}
    :betting => <BetSlider bet={draft.bet} slice={slice} on.set={draft.set(slice, value)}/>
    :settled(breakfast) => <Comparison bet={breakfast.bet} odds={breakfast.odds()} slice={slice}/>
  }
}

view Scenery() {
  <div class="scenery">
    <i class="cloth"></i>
    <i class="skirt"></i>
    <i class="legs"></i>
    <i class="floor"></i>
  </div>
}

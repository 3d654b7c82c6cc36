// The breakfast table, where the game is played.
import ../art/saucer { Saucer }
import ../rules/toast { Slice }
import ../saved
import ./place { Place }
import ./remarks
import ./wall { Wall }

pub view Table() {
  var tumbles = [0; 6]

  fn drop(slice: Slice) {
    saved.drop(slice)
    @tumbles[Int(slice)] += 1
  }

  round = saved.round else return

  <main class="kitchen">
    <Wall
      seen={round.seen}
      number={saved.breakfasts.size + 1}
      remark={remarks.while_dropping(round.seen)}
      can_choose={saved.can_deal}
      on.choose={saved.deal(value)}
    />
    <div class="table">
      <div class="scenery">
        <i class="cloth"></i><i class="skirt"></i><i class="legs"></i><i class="floor"></i>
      </div>
      <ul class="places">
        for slice in Slice.all {
          <Place
            slice={slice}
            seen={round.seen}
            tumbles={@tumbles[Int(slice)]}
            can_drop={round.seen.crumbs_left() > 0}
            on.drop={drop(slice)}
          />
        }
      </ul>
    </div>
    <Saucer crumbs={round.seen.crumbs_left()}/>
    <p class="crumbs">"{round.seen.crumbs_left().with_noun("crumb", "crumbs")} left"</p>
  </main>
}

// The wall behind the table, with the stated odds, and the cat and what it has to say.
import ../art/cat { Cat }
import ../rules/falls { Seen }
import ../rules/toast { Luck }
import ./remarks { Remark }

// `lesson` is what the cat adds about best play, when it may.
pub view Wall(
  seen: Seen,
  title: Str,
  remark: Remark,
  lesson: Text?,
  can_choose: Bool,
  on.choose: Luck,
) {
  live gaze = seen.falls.last().map(fall => F64(Int(fall.slice)) / 2.5 - 1.0) else 0.0

  <div class="wall">
    <Notice luck={seen.luck} title={title} can_choose={can_choose} on.choose={on.choose(value)}/>
    <div class="seat"><Cat mood={remark.mood} gaze={@gaze}/></div>
    <div class="bubble" role="status">
      <strong>{remark.headline}</strong>
      <p class="aside">{remark.aside}</p>
      if lesson is some(sentence) { <p class="lesson">{sentence}</p> }
    </div>
  </div>
}

view Notice(luck: Luck, title: Str, can_choose: Bool, on.choose: Luck) {
  <section class="notice">
    <h1>{title}</h1>
    <Rate who="One slice lands" luck={luck} is_unlucky={true}/>
    <Rate who="The other five land" luck={luck} is_unlucky={false}/>
    <div class="segmented" role="group" aria-label="How bad the luck is">
      for choice in Luck.all {
        <button
          class="small"
          aria-pressed={choice == luck}
          disabled={not can_choose}
          on.click={on.choose(choice)}
        >
          {choice.label}
        </button>
      }
    </div>
  </section>
}

view Rate(who: Str, luck: Luck, is_unlucky: Bool) {
  live times = luck.times(is_unlucky, :butter_down)

  <p class="rate">
    <span>"{who} butter down " <b>"{@times} in {luck.out_of()}"</b></span>
    <span class="sample" aria-hidden="true">
      for n in 0..luck.out_of() {
        <i class="mark" class.butter_down={n < @times} class.butter_up={n >= @times}></i>
      }
    </span>
  </p>
}

// The stated setup: the slices, the odds, and how a roll of the die becomes a landing.

pub const slice_count = 6

pub table Slice | label: Str {
  alfie         | "Alfie"
  bea           | "Bea"
  cyril         | "Cyril"
  dot           | "Dot"
  edie          | "Edie"
  fred          | "Fred"
}

pub type Landing = butter_down | butter_up

// How plainly the bad luck shows. The unlucky slice lands butter down `factor` times for each time
// that it lands butter up, and an ordinary slice does the reverse.
pub table Luck | label: Str | factor: Int | crumbs: Int {
  blatant      | "Blatant"  | 4           | 18
  sneaky       | "Sneaky"   | 3           | 24
  faint        | "Faint"    | 2           | 36
}

// Odds are stated as so many times in this many drops.
pub fn Luck.out_of(self) -> Int { @factor + 1 }

// How many times in `out_of` drops a slice lands this way.
pub fn Luck.times(self, is_unlucky: Bool, landing: Landing) -> Int {
  if is_unlucky == (landing == :butter_down) { @factor } else { 1 }
}

// One die serves every level of luck, since 3, 4 and 5 all divide 60.
pub const die_faces = 60

pub type Roll = Int where 0 <= it < die_faces

pub fn Luck.land(self, is_unlucky: Bool, roll: Roll) -> Landing {
  if roll % @out_of() < @times(is_unlucky, :butter_down) { :butter_down } else { :butter_up }
}

fn faces_that_land(luck: Luck, is_unlucky: Bool, landing: Landing) -> Int {
  var faces = 0
  for roll in 0..die_faces {
    if luck.land(is_unlucky, roll) == landing { faces += 1 }
  }

  faces
}

// The die gives each landing exactly as often as the setup says.
claim every luck: Luck {
  every is_unlucky: Bool {
    every landing: Landing {
      faces_that_land(luck, is_unlucky, landing) * luck.out_of()
        == die_faces * luck.times(is_unlucky, landing)
    }
  }
}

// The unlucky slice lands butter down more often than the rest, but no single fall gives it away.
claim every luck: Luck {
  0
    < faces_that_land(luck, false, :butter_down)
    < faces_that_land(luck, true, :butter_down)
    < die_faces
}

expect Slice.all.size == slice_count
expect Luck.all.map(luck => faces_that_land(luck, true, :butter_down)) == [48, 45, 40]
expect Luck.all.map(luck => faces_that_land(luck, false, :butter_down)) == [12, 15, 20]

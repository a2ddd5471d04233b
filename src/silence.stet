// A time when a collar can't send or receive, as when it's in a gully or its aerial has broken.

// It's written as COLLAR, COLLAR@FIRST or COLLAR@FIRST-LAST, where FIRST and LAST are ticks.
pub data Silence { collar: Int, first_tick: Int = 1, last_tick: Int? = none }

pub fn Silence.covers(self, collar: Int, tick: Int) -> Bool {
  collar == @collar and tick >= @first_tick and not (@last_tick is some(last) and tick > last)
}

pub Silence is Shown {
  fn text(self) -> Text {
    "{@collar}@{@first_tick}" + if @last_tick is some(last) { "-{last}" } else { "" }
  }
}

pub Silence is FromText {
  misfit = "must be a collar and its ticks, such as 3, 3@20 or 3@20-200"

  fn read(text: Str) -> Silence? {
    (name, ticks) = text.cut('@')
    collar = try positive(name)
    (first, last) = (ticks else return Silence { collar }).cut('-')
    first_tick = try positive(first)
    last_tick = try positive(last else return Silence { collar, first_tick })
    if last_tick < first_tick { return none }
    Silence { collar, first_tick, last_tick }
  }
}

fn positive(text: Str) -> Int? {
  number = try text.to_int()
  if number >= 1 { number } else { none }
}

// The kinds of cheese, and the dates on a wheel's label.
import ./calendar

pub table Kind | label: Str  | days_to_ripen: Int {
  reblochon    | "Reblochon" | 2
  gouda        | "Gouda"     | 3
  raclette     | "Raclette"  | 4
  mimolette    | "Mimolette" | 6
  comte        | "Comté"     | 8
}

// `due` is when its buyer wants it. That's usually a day or two after it's ripe, which leaves
// something for a surprise order to ask for.
pub data Cheese { kind: Kind, made: Int, due: Int, is_ordered: Bool = false }

pub fn Cheese.ripe_at(self) -> Int { @made + @kind.days_to_ripen * calendar.day }

pub fn Cheese.is_ripe(self, now: Int) -> Bool {
  claim result == (now - @made >= @kind.days_to_ripen * calendar.day)

  now >= @ripe_at()
}

pub fn Cheese.is_wanted(self, now: Int) -> Bool { now >= @due and @is_ripe(now) }

// An order makes a cheese due as soon as it's ripe.
pub fn Cheese.ordered(self, now: Int) -> Cheese {
  claim result.kind == @kind and result.made == @made and result.is_ordered
  claim result.is_wanted(now) == @is_ripe(now)
  claim every later: Int {
    if later >= now { result.is_wanted(later) == @is_ripe(later) }
  }

  // Nobody waits longer for having ordered, and nobody is promised an unripe cheese.
  claim result.due <= @due
  claim result.due == @due or (result.due >= now and @is_ripe(result.due))

  Cheese { ..self, due: min(@due, max(now, @ripe_at())), is_ordered: true }
}

// The week's orders, and what a loaf is worth to each customer.
import random
import ./clock { Turn }
import ./loaf { Crumb, Loaf }

pub type Touch = sweet | crusty

pub data Wish { crumb: Crumb, touch: Touch? = none }

pub const most_stars = 3

pub type Stars = Int where 1 <= it <= most_stars

pub data Order { customer: Text, wish: Wish, placed: Turn, due: Turn, stars: Stars? = none }

pub type Orders { pub readonly all: List<Order> }

pub const due_hour = 18

const customers: List<Text> = [
  "Ása", "Björn", "Dagný", "Einar", "Freyr", "Gróa", "Helga", "Ingi", "Jón", "Katla", "Saga",
  "Þóra",
]

// Monday's three orders are plain. After that there are two a day, and one on Friday.
pub fn Orders.new(edit rng: random.Rng) -> Orders {
  var quick: List<Wish> = [
    Wish { crumb: :golden, touch: :sweet },
    Wish { crumb: :golden, touch: :crusty },
    Wish { crumb: :brown, touch: :crusty },
    Wish { crumb: :brown },
  ]
  var slow: List<Wish> = [
    Wish { crumb: :brown, touch: :sweet },
    Wish { crumb: :dark, touch: :sweet },
    Wish { crumb: :dark, touch: :crusty },
  ]
  rng.shuffle(edit quick)
  rng.shuffle(edit slow)

  // Each has the day that it's placed, and the days that she's given for it.
  var plan: List<(Wish, Int, Int)> = [
    (Wish { crumb: :golden }, 0, 1),
    (Wish { crumb: :brown }, 0, 1),
    (Wish { crumb: :dark }, 0, 2),
  ]
  for index, wish in quick {
    plan.push((wish, index + 1, 1))
    if slow.get(index) is some(other) { plan.push((other, index + 1, 2)) }
  }

  names = rng.sample(customers, plan.size)
  var all = List<Order>()
  for index, (wish, day, days) in plan {
    (placed, due) = (clock.at(day, 7), clock.at(day + days, due_hour))
    all.push(Order { customer: names[index], wish, placed, due })
  }

  Orders { all }
}

// As in "brown sweet".
pub fn Wish.words(self) -> Text {
  if @touch is some(touch) { "{@crumb.name} {touch.name}" } else { @crumb.name }
}

// A loaf loses a star for each shade that it's off, for a missing touch and for being soggy, but
// anything that can be eaten earns one.
pub fn Wish.stars_for(self, loaf: Loaf) -> Stars? {
  claim (result is none) == not loaf.is_edible()

  // Three stars go to just the loaf that was asked for, and always to that.
  claim (result == 3)
    == (loaf.is_edible()
      and loaf.crumb == @crumb
      and not loaf.is_soggy
      and (@touch != :sweet or loaf.is_sweet)
      and (@touch != :crusty or loaf.crust == :crusty))

  // A loaf with just one small fault earns two, and no other does.
  spec shades_off = (Int(loaf.crumb) - Int(@crumb)).abs()
  spec lacks_touch =
    (@touch == :sweet and not loaf.is_sweet) or (@touch == :crusty and loaf.crust != :crusty)
  claim if loaf.is_edible() {
    (result == 2) == match shades_off {
      0 => lacks_touch != loaf.is_soggy
      1 => not lacks_touch and not loaf.is_soggy
      else => false
    }
  }

  has_touch = match @touch {
    none => true
    some(:sweet) => loaf.is_sweet
    some(:crusty) => loaf.crust == :crusty
  }

  if not loaf.is_edible() { return none }
  var faults = (Int(loaf.crumb) - Int(@crumb)).abs()
  if not has_touch { faults += 1 }
  if loaf.is_soggy { faults += 1 }
  max(most_stars - faults, 1)
}

// As in "Freyr golden", padded so that what follows it lines up in a list.
pub fn Order.label(self) -> Text { "{@customer.pad_end(5)} {@wish.words().pad_end(13)}" }

pub fn Order.label_with_day(self) -> Text { "{@label()} {clock.day_name(@due)}" }

pub fn Order.is_open(self, now: Turn) -> Bool { @stars is none and @placed <= now <= @due }

// Returns the indexes of the orders that can be filled now.
pub fn Orders.open(self, now: Turn) -> List<Size> {
  claim every index in result { index < @all.size }
  claim every index, order in @all {
    result.has(index) == (order.stars is none and order.placed <= now <= order.due)
  }

  List.filled_by(@all.size, index => Size(index)).filter(index => @all[index].is_open(now))
}

pub fn Orders.are_settled(self, now: Turn) -> Bool {
  @all.all(order => order.stars is not none or now > order.due)
}

pub fn Orders.stars(self) -> Int { @all.sum(order => order.stars else 0) }

pub type Rejection = not_open | inedible

pub fn Orders.fill(edit self, index: Int, loaf: Loaf, now: Turn) -> Stars {
  // An order is filled only once, on time and with bread that can be eaten. Then it always is.
  claim succeeds
    == (0 <= index < @all.size
      and (old @all)[index].stars is none
      and @all[index].placed <= now <= @all[index].due
      and loaf.crumb is :golden | :brown | :dark
      and loaf.crust != :burnt)
  claim @all.size == (old @all).size
  claim every position, before in old @all {
    @all[position]
      == if succeeds and position == index {
        Order { ..before, stars: before.wish.stars_for(loaf) }
      } else {
        before
      }
  }

  order = @all.get(index) else fail Rejection.not_open
  if not order.is_open(now) { fail Rejection.not_open }
  stars = order.wish.stars_for(loaf) else fail Rejection.inedible
  @all[index].stars = stars
  stars
}

// As in "★★☆".
pub fn stars_text(stars: Int) -> Text { "★".repeat(stars) + "☆".repeat(most_stars - stars) }

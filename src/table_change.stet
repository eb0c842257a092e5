// Which designs a new dye table could change, going by their bath orders alone.
import ./baths { BathOrder }
import ./dyeing { Recipe, is_waxed_after, shade_after }
import ./dyes { Combination, DyeTable }
import ./grid { Point }
import ./syntax { Color }

// `before` is none if an older release took a table that can't be read.
pub type TableChange { before: DyeTable?, after: DyeTable, by_cloth: Map<Color, List<Combination>> }
  claim every combination: Combination {
    if @after.has(combination) or (@before is some(today) and today.has(combination)) {
      @by_cloth.get(combination.cloth) is some(listed) and listed.has(combination)
    }
  }

pub fn between(today: Str, accepted: Str) -> TableChange {
  claim dyes.parse(accepted, :stored) returns found and identical(result.after, found)
  claim identical(
    result.before,
    if dyes.parse(today, :stored) returns found { some(found) } else { none },
  )

  before: DyeTable? = some(dyes.parse(today, :stored)) catch _ { none }
  after = dyes.parse(accepted, :stored) catch _ { panic("a table is read before it's accepted") }
  var combinations = Set.of(after.keys())
  if before is some(table) { combinations.extend(table.keys()) }
  TableChange {
    before,
    after,
    by_cloth: combinations.keys().group_by(combination => copy combination.cloth),
  }
}

// The combinations that wait for the next bath of each dye.
type Waiting = Map<Str, List<read Combination>>

// A table may lead to thousands of colors, so they aren't all dipped in every bath. A color's
// combinations are looked up once, and each then waits for the next bath of its dye.
pub fn TableChange.could_affect(self, order: BathOrder) -> Bool {
  claim if not result {
    @before is some(today) and meets_no_change(order, today, @after, order.steps.size)
  }

  // No design has any colors today, so each may gain them.
  today = @before else return true

  var colors = Set<Str>(), waiting = Waiting()
  _ = colors.add(order.cloth)
  @queue(order.cloth, edit waiting)
  for done, step in order.steps {
    invariant meets_no_change(order, today, @after, done)
    invariant every color: Color {
      if could_have(order, today, done, color) { colors.has(color) }
    }

    invariant every combination: Combination {
      if colors.has(combination.cloth) {
        is_waiting(combination, waiting) or is_settled(combination, today, @after, colors)
      }
    }

    :dye(dye) = step else continue
    met = waiting.swap_remove(dye) else continue
    spec dipped = colors
    for at, next in met {
      invariant every color in dipped { colors.has(color) }
      invariant every combination: Combination {
        if colors.has(combination.cloth) {
          is_settled(combination, today, @after, colors)
            or if dipped.has(combination.cloth) and combination.dye == dye {
              met[at..].has(combination)
            } else {
              is_waiting(combination, waiting)
            }
        }
      }

      made = today.get(next) else return true
      if @after.get(next) != made { return true }
      if colors.add(made) { @queue(made, edit waiting) }
    }
  }

  false
}

fn TableChange.queue(self, cloth: Str, edit waiting: Waiting) {
  from self

  claim every combination: Combination {
    if is_waiting(combination, old waiting)
        or (@by_cloth.get(cloth) is some(listed) and listed.has(combination)) {
      is_waiting(combination, waiting)
    }
  }

  listed = @by_cloth.get(cloth) else return
  for at, next in listed {
    invariant every combination: Combination {
      if is_waiting(combination, old waiting) or listed[..at].has(combination) {
        is_waiting(combination, waiting)
      }
    }

    waiting.get_or_insert(next.dye, []).push(next)
  }
}

spec fn is_waiting(combination: Combination, waiting: Waiting) -> Bool {
  waiting.get(combination.dye) is some(listed) and listed.has(combination)
}

// The tables agree on it, and any color that it makes has been found.
spec fn is_settled(
  combination: Combination,
  today: DyeTable,
  after: DyeTable,
  colors: Set<Str>,
) -> Bool {
  today.get(combination) == after.get(combination)
    and if today.get(combination) is some(made) { colors.has(made) }
}

// Once `count` steps are done, some wax could have left a cell this color.
spec fn could_have(order: BathOrder, today: DyeTable, count: Int, color: Color) -> Bool {
  if count <= 0 or count > order.steps.size { return color == order.cloth }
  could_have(order, today, count - 1, color)
    or (order.steps[count - 1] is :dye(dye) and any combination, made in today {
      made == color
        and combination.dye == dye
        and could_have(order, today, count - 1, combination.cloth)
    })
}

// The tables agree on every combination that the first `count` steps could meet.
spec fn meets_no_change(order: BathOrder, today: DyeTable, after: DyeTable, count: Int) -> Bool {
  every at in 0..count, combination: Combination {
    if order.steps.get(at) is some(:dye(dye))
        and combination.dye == dye
        and could_have(order, today, at, combination.cloth) {
      today.get(combination) == after.get(combination)
    }
  }
}

// The recipe has the bath order's cloth and baths, and any wax at all.
spec fn has_baths_of(recipe: Recipe, order: BathOrder) -> Bool {
  recipe.cloth == order.cloth
    and recipe.steps.size == order.steps.size
    and every at, step in recipe.steps {
      if step is :dye(dye) { order.steps[at] is :dye(asked) and asked == dye }
    }
}

// So no cell of a design that isn't listed changes, at any step.
pub proof fn unlisted_cells_stay(
  order: BathOrder,
  was: Recipe,
  now: Recipe,
  point: Point,
  count: Int,
) {
  require has_baths_of(was, order) and identical(now, Recipe { ..was, dye_table: now.dye_table })
  require meets_no_change(order, was.dye_table, now.dye_table, order.steps.size)
  require 0 <= count <= order.steps.size

  claim shade_after(now, point, count) == shade_after(was, point, count)
  claim is_waxed_after(now, point, count) == is_waxed_after(was, point, count)
  claim if shade_after(was, point, count) is :known(color) {
    could_have(order, was.dye_table, count, color)
  }

  if count > 0 { unlisted_cells_stay(order, was, now, point, count - 1) }
}

// Which designs a new dye table could change, going by their bath orders alone.
import ./baths { BathOrder }
import ./dyes { Combination, DyeTable }
import ./syntax { Color }

// `before` is none if an older release took a table that can't be read. `by_cloth` has the
// combinations of both tables.
pub type TableChange { before: DyeTable?, after: DyeTable, by_cloth: Map<Color, List<Combination>> }

pub fn between(today: Str, accepted: Str) -> TableChange {
  before: DyeTable? = some(dyes.parse(today)) catch _ { none }
  after = dyes.parse(accepted) catch _ { panic("a table is read before it's accepted") }
  var by_cloth = Map<Color, List<Combination>>()
  for combination in Set.of((before?.keys() else []) + after.keys()) {
    by_cloth.get_or_insert(combination.cloth, []).push(combination)
  }

  TableChange { before, after, by_cloth }
}

// A table may lead to thousands of colors, so they aren't all dipped in every bath. A color's
// combinations are looked up once, and each then waits for the next bath of its dye.
pub fn TableChange.could_affect(self, order: BathOrder) -> Bool {
  // No design has any colors today, so each may gain them.
  today = @before else return true

  var colors = Set<Str>(), made: List<Str> = [order.cloth]
  var waiting = Map<Str, List<read Combination>>()
  for step in order.steps {
    :dye(dye) = step else continue
    for color in made {
      if not colors.add(color) { continue }
      for combination in @by_cloth.get(color) else continue {
        waiting.get_or_insert(combination.dye, []).push(combination)
      }
    }

    made.clear()
    for combination in waiting.swap_remove(dye) else continue {
      color = today.get(combination) else return true
      if @after.get(combination) != color { return true }
      made.push(color)
    }
  }

  false
}

const on_cell = Stencil {
  grid: layer.parse("#1", :stored),
  offset: grid.Offset { down: 0, right: 0 },
}

const beside_cell = Stencil {
  grid: layer.parse(".#1", :stored),
  offset: grid.Offset { down: 0, right: 0 },
}

fn shade_of(take steps: List<Step>) -> Shade {
  dye_table =
    dyes.parse("white + yellow = yellow\nwhite + blue = blue\nyellow + blue = green", :stored)
  Recipe { cloth: "white", steps, dye_table }.shade_at(Point { row: 1, column: 1 })
}

fn unknown(cloth: Str, dye: Str) -> Shade { :unknown(Combination { cloth, dye }) }

test "a bare cell takes each dye in turn" {
  expect shade_of([]) == :known("white")
  expect shade_of([:dye("yellow"), :wax(beside_cell), :dye("blue")]) == :known("green")
}

test "wax shields a cell until it's removed from that cell" {
  expect shade_of([:dye("yellow"), :wax(on_cell), :dye("blue")]) == :known("yellow")
  expect shade_of([:wax(on_cell), :remove(beside_cell), :dye("blue")]) == :known("white")
  expect shade_of([:wax(on_cell), :dye("yellow"), :remove(on_cell), :dye("blue")]) == :known("blue")
}

test "one removal takes off two coats, and an early one takes off none" {
  expect shade_of([:wax(on_cell), :wax(on_cell), :remove(on_cell), :dye("blue")]) == :known("blue")
  expect shade_of([:remove(on_cell), :wax(on_cell), :dye("blue")]) == :known("white")
}

test "nothing is inferred from the reverse order, or from a color's own name" {
  expect shade_of([:dye("blue"), :dye("yellow")]) == unknown("blue", "yellow")
  expect shade_of([:dye("blue"), :dye("blue")]) == unknown("blue", "blue")
}

test "an unknown cell stays unknown, but a waxed one needs no combination" {
  expect shade_of([:dye("red"), :dye("blue")]) == unknown("white", "red")
  expect shade_of([:wax(on_cell), :dye("red")]) == :known("white")
}

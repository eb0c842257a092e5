// What it means for a design's files to fit together, and which recipe they stand for. Only claims
// use these definitions. They share the parsers with the code, and nothing else.
import ./baths { BathOrder }
import ./chart { Chart }
import ./dyeing { Recipe }
import ./dyes { DyeTable }
import ./grid { Grid, Offset, lines_up }
import ./layer { Stencil }
import ./plan { Files, Problem }

// The design has a chart, a dye table and a bath order, and each layer that the bath order names is
// there and can be slid onto the chart's marks. All of those can be read.
pub spec fn fits_together(files: Files) -> Bool {
  chart_in(files) is some(intended)
    and dyes_in(files) is not none
    and baths_in(files) is some(order)
    and every name: Text {
      if order.names_layer(name) { layer_fits(files, name, intended) }
    }
}

pub spec fn layer_fits(files: Files, name: Str, intended: Chart) -> Bool {
  layer_in(files, name) is some(drawing)
    and any offset: Offset { lines_up(drawing.marks, intended.grid.marks, offset) }
}

// Whether a cloth can't be made without the file `name`.
pub spec fn needs(files: Files, name: Str) -> Bool {
  name == "chart.txt"
    or name == "baths.txt"
    or name == "dyes.txt"
    or (baths_in(files) is some(order) and order.names_layer(name))
}

// Whether a layer that the bath order names has the mark `digit`.
pub spec fn uses_mark(files: Files, digit: u8) -> Bool {
  baths_in(files) is some(order) and any name: Text {
    order.names_layer(name) and layer_in(files, name) is some(drawing) and drawing.marks.has(digit)
  }
}

pub spec fn names_a_layer(files: Files) -> Bool {
  baths_in(files) is some(order) and any name: Text { order.names_layer(name) }
}

// Every layer has a mark, so some mark is used just if a layer is named.
pub proof fn named_layers_have_marks(files: Files) {
  require fits_together(files)

  claim names_a_layer(files) == any digit: u8 { uses_mark(files, digit) }

  prove every name: Text {
    if layer_in(files, name) is some(drawing) { drawing.marks.has(drawing.marks.keys()[0]) }
  }
}

// `part` has just the files that a cloth needs, each exactly as it is in `files`.
pub spec fn is_needed_part(part: Files, files: Files) -> Bool {
  every name: Text {
    part.get(name) == if needs(files, name) { files.get(name) } else { none }
  }
}

// So what's downloaded, or kept with a cloth, makes the very cloth that was checked.
pub proof fn unused_files_make_no_difference(part: Files, files: Files) {
  require is_needed_part(part, files)

  claim fits_together(part) == fits_together(files)
  claim identical(chart_in(part), chart_in(files))
  claim every recipe: Recipe { is_recipe_of(recipe, part) == is_recipe_of(recipe, files) }
}

// The recipe has the design's own dye table, and just the steps of its bath order, in their order.
pub spec fn is_recipe_of(recipe: Recipe, files: Files) -> Bool {
  chart_in(files) is some(intended)
    and baths_in(files) is some(order)
    and identical(dyes_in(files), some(recipe.dye_table))
    and recipe.cloth == order.cloth
    and recipe.steps.size == order.steps.size
    and every at, written in order.steps {
      match (written, recipe.steps[at]) {
        (:wax(name), :wax(stencil)) | (:remove(name), :remove(stencil)) =>
          is_placed(stencil, files, name, intended)
        (:dye(asked), :dye(dye)) => dye == asked
        else => false
      }
    }
}

// The stencil is the layer `name`, with each of its marks on the chart's.
pub spec fn is_placed(stencil: Stencil, files: Files, name: Str, intended: Chart) -> Bool {
  identical(layer_in(files, name), some(stencil.grid))
    and lines_up(stencil.grid.marks, intended.grid.marks, stencil.offset)
}

// The problem is with a file that the cloth needs, and is of the kind that it says.
pub spec fn is_real(problem: Problem, files: Files) -> Bool {
  needs(files, problem.file) and match problem.kind {
    :missing => not files.has(problem.file)
    :unreadable => files.has(problem.file)
    :misaligned => chart_in(files) is some(intended)
      and layer_in(files, problem.file) is not none
      and not layer_fits(files, problem.file, intended)
  }
}

// These four are none if the file is missing, or can't be read.
pub spec fn chart_in(files: Files) -> Chart? {
  if files.get("chart.txt") is some(text) and chart.parse(text, :stored) returns found {
    found
  } else {
    none
  }
}

spec fn dyes_in(files: Files) -> DyeTable? {
  if files.get("dyes.txt") is some(text) and dyes.parse(text, :stored) returns found {
    found
  } else {
    none
  }
}

spec fn baths_in(files: Files) -> BathOrder? {
  if files.get("baths.txt") is some(text) and baths.parse(text, :stored) returns found {
    found
  } else {
    none
  }
}

spec fn layer_in(files: Files, name: Str) -> Grid? {
  if files.get(name) is some(text) and layer.parse(text, :stored) returns found {
    found
  } else {
    none
  }
}

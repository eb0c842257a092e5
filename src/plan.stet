// Puts a design's separate files together, or says why they don't fit.
import json { Json }
import ./baths { BathOrder, Instruction }
import ./chart { Chart }
import ./dyeing { Recipe, Step }
import ./dyes
import ./file_names
import ./fitting {
  chart_in, fits_together, is_needed_part, is_placed, is_real, is_recipe_of, layer_fits, needs,
}
import ./layer { Stencil }
import ./syntax

// The text of each file by its name, including the dye table.
pub type Files = Map<Text, Text>

// An upload that can't be read is refused, so `unreadable` is for one that an older release took.
pub type ProblemKind = missing | unreadable | misaligned
pub data Problem is Json { kind: ProblemKind, file: Text }

// These may be mistakes, but the cloth can still be made.
pub type WarningKind = unused | off_the_cloth
pub data Warning is Json { kind: WarningKind, file: Text }

// `instructions` are the recipe's steps as the bath order words them. `file_names` are the files
// that it takes to make the cloth, which leaves out unused layers.
pub data Plan {
  chart: Chart,
  recipe: Recipe,
  instructions: List<Instruction>,
  file_names: List<Text>,
  warnings: List<Warning>,
} where instructions.size == recipe.steps.size

pub type Assembly = consistent(Plan) | inconsistent(List<Problem>)

// Fails with syntax.Malformed unless `text` is a good new file of the kind that `name` stands for.
// The rules are all in the readers, as `syntax.Origin` explains.
pub fn validate_upload(name: Str, text: Str) {
  if name == file_names.chart {
    _ = chart.parse(text, :uploaded)
  } else if name == file_names.baths {
    _ = baths.parse(text, :uploaded)
  } else if name == file_names.dyes {
    _ = dyes.parse(text, :uploaded)
  } else {
    _ = layer.parse(text, :uploaded)
  }
}

pub fn assemble(files: Files) -> Assembly {
  claim (result is :consistent(_)) == fits_together(files)
  claim if result is :consistent(plan) {
    identical(chart_in(files), some(plan.chart))
      and is_recipe_of(plan.recipe, files)
      and every name: Text { plan.file_names.has(name) == needs(files, name) }
  }

  // A refusal always gives a reason, and never blames a file for a fault that it doesn't have.
  claim if result is :inconsistent(found) {
    not found.is_empty() and every problem in found { is_real(problem, files) }
  }

  var problems = List<Problem>()
  found_chart = read(files, file_names.chart, edit problems, text => chart.parse(text, :stored))
  found_table = read(files, file_names.dyes, edit problems, text => dyes.parse(text, :stored))
  order = read(files, file_names.baths, edit problems, text => baths.parse(text, :stored))
    else return :inconsistent(problems)

  var stencils = Map<Text, Stencil>()
  names = order.layers()
  for done, name in names {
    invariant problems.is_empty()
      == (found_chart is some(intended)
        and found_table is not none
        and every at in 0..done { layer_fits(files, names[at], intended) })
    invariant if problems.is_empty() {
      every at in 0..done { stencils.has(names[at]) }
    }

    invariant every problem in problems { is_real(problem, files) }
    invariant every placed, stencil in stencils {
      found_chart is some(intended) and is_placed(stencil, files, placed, intended)
    }

    drawing = read(files, name, edit problems, text => layer.parse(text, :stored)) else continue
    marks = found_chart?.grid.marks else continue
    match layer.place(drawing, marks) {
      some(stencil) => stencils[name] = stencil
      none => problems.push(Problem { kind: :misaligned, file: name })
    }
  }

  (some(intended), some(dye_table), true) =
    (found_chart, found_table, problems.is_empty()) else return :inconsistent(problems)

  :consistent(Plan {
    warnings: warnings(files, stencils, intended),
    chart: intended,
    recipe: Recipe { cloth: order.cloth, steps: steps(order, stencils), dye_table },
    instructions: order.steps,
    file_names: [file_names.baths, file_names.chart, file_names.dyes].map(name => copy name)
      + names,
  })
}

// Returns the files that it takes to make the cloth, or none if they don't fit together.
pub fn whole_set(files: Files) -> Files? {
  claim (result is not none) == fits_together(files)
  claim if result is some(set) { is_needed_part(set, files) and fits_together(set) }

  :consistent(found) = assemble(files) else return none
  set = files.filter((name, _) => found.file_names.has(name))
  proof fitting.unused_files_make_no_difference(set, files)
  set
}

// Returns none just when it has added a problem.
fn read<T: Owned>(
  files: Files,
  name: Str,
  edit problems: List<Problem>,
  parse: fn(Str) -> T fails syntax.Malformed,
) -> T? {
  text = files.get(name) else {
    problems.push(Problem { kind: :missing, file: name })
    return none
  }

  parse(text) catch _ {
    problems.push(Problem { kind: :unreadable, file: name })
    return none
  }
}

// `stencils` has every layer that `order` names.
fn steps(order: BathOrder, stencils: Map<Text, Stencil>) -> List<Step> {
  order.steps.map(step => match step {
    :wax(name) => Step.wax(stencils[name])
    :remove(name) => Step.remove(stencils[name])
    :dye(color) => Step.dye(color)
  })
}

fn warnings(files: Files, stencils: Map<Text, Stencil>, intended: Chart) -> List<Warning> {
  var found = List<Warning>()
  for name in files.keys().filter(name => file_names.is_layer(name)).sorted() {
    match stencils.get(name) {
      none => found.push(Warning { kind: :unused, file: name })
      some(stencil) => if intended.cloth.count((point, _) => stencil.covers(point))
          < stencil.size() {
        found.push(Warning { kind: :off_the_cloth, file: name })
      }
    }
  }

  found
}

// A design's steps, as an artisan reads them. They're numbered from 1.
import json { Json }
import ./baths { Instruction }
import ./plan { Plan }

pub type Action = wax | remove | dye

// A step has either a `layer` or a `dye`.
pub data Heading is Json { step: Int, action: Action, layer: Text? = none, dye: Text? = none }

pub fn headings(found: Plan) -> List<Heading> {
  List.filled_by(found.instructions.size, at => heading(at + 1, found.instructions[at]))
}

fn heading(step: Int, instruction: Instruction) -> Heading {
  match instruction {
    :wax(layer) => Heading { step, action: :wax, layer }
    :remove(layer) => Heading { step, action: :remove, layer }
    :dye(dye) => Heading { step, action: :dye, dye }
  }
}

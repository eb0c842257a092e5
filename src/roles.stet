// What each of a workshop's people may do.
import json { Json }

pub type Role = owner | designer | artisan
pub Role is Json

pub type Action = see | make_cloth | design | manage_people

pub table may(role: Role, action: Action) -> Bool {
  :owner    | _                   => true
  :designer | :manage_people      => false
  :designer | _                   => true
  :artisan  | :see or :make_cloth => true
  :artisan  | _                   => false
}

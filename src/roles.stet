// What each of a workshop's people may do.
import json { Json }

pub type Role = owner | designer | artisan
pub Role is Json

pub type Action = see | make_cloth | design | manage_people

pub table may(role: Role, action: Action) -> Bool {
  :owner    | _                   => true
  :designer | :manage_people      => false
  :designer | _                   => true
  :artisan  | :see or :make_cloth => true
  :artisan  | _                   => false
}

// The claims about access all go through `may`, so this says what it must and mustn't allow.
pub proof fn each_role_has_its_own_rights(role: Role) {
  claim may(role, :see) and may(role, :make_cloth)
  claim may(role, :design) == (role is not :artisan)
  claim may(role, :manage_people) == (role is :owner)
}

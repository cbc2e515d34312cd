// What the screens call things.
import ../../src/molds { Details }
import ../../src/roles { Role }

pub table role(of: Role) -> Str {
  :technician => "Technician"
  :shift_lead => "Shift lead"
  :engineer   => "Engineer"
  :admin      => "Admin"
}

// Joins the parts that aren't blank, as in "Bottle cap · PP".
pub fn dotted(parts: [Text]) -> Text { parts.filter(part => not part.is_blank()).join(" · ") }

pub fn part_and_resin(mold: Details) -> Text { dotted([mold.part, mold.resin]) }

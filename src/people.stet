// The posts that people hold.
import json { Json }

// Names are compared exactly, so they have only one spelling.
pub type Name = Text where is_name(it), "must be 1 to 64 lower-case letters, digits or hyphens"

const name_bytes = ascii_set("abcdefghijklmnopqrstuvwxyz0123456789-")

fn is_name(text: Str) -> Bool {
  1 <= text.size <= 64 and text.bytes.all(b => name_bytes.has(b))
}

pub type Role = clinic | technician | officer | district_officer
pub Role is Json

// An account's post never changes. If it could, a move's authority would depend on when it arrived.
pub data Person { name: Name, district: Name, role: Role, clinic: Name? = none }
  where (role is :clinic) == (clinic is not none), "clinic goes with the role clinic, and no other"

pub Person is Json

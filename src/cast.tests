// The people in the tests.
import ./people { Person }

pub const nurse = Person { name: "mercy", district: "dedza", role: :clinic, clinic: "mua" }

pub const other_nurse = Person {
  name: "tadala",
  district: "dedza",
  role: :clinic,
  clinic: "golomoti",
}

pub const technician = Person { name: "thoko", district: "dedza", role: :technician }
pub const other_technician = Person { name: "yamikani", district: "dedza", role: :technician }
pub const officer = Person { name: "grace", district: "dedza", role: :officer }
pub const other_officer = Person { name: "blessings", district: "dedza", role: :officer }
pub const chief = Person { name: "chifundo", district: "dedza", role: :district_officer }
pub const other_chief = Person { name: "dalitso", district: "dedza", role: :district_officer }

// These two are of another district.
pub const outside_nurse = Person { ..nurse, name: "chisomo", district: "zomba" }
pub const outside_technician = Person { ..technician, name: "kondwani", district: "zomba" }

// Those who appear in random stories.
pub const everyone: List<Person> = [
  nurse,
  other_nurse,
  technician,
  other_technician,
  officer,
  other_officer,
  chief,
]

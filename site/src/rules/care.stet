// The kinds of care that admissions are counted by.

// `stay` is how many days an admission keeps a bed, on average. Like the counts, it's made up.
pub table Specialty | label: Str         | stay: Size {
  general           | "General medicine" | 5
  obstetrics        | "Obstetrics"       | 2
  pediatrics        | "Pediatrics"       | 4
  orthopedics       | "Orthopedics"      | 5
  cardiology        | "Cardiology"       | 7
  oncology          | "Oncology"         | 6
  neurosurgery      | "Neurosurgery"     | 11
}

// All specialties together, and then each by itself.
pub const specialty_choices: List<Specialty?> = [none] + Specialty.all.map(it => some(it))

pub table Urgency | label: Str {
  elective        | "Elective"
  urgent          | "Urgent"
  emergency       | "Emergency"
}

// The care to look at. None stands for every specialty, or every level of urgency.
pub data Care { specialty: Specialty? = none, urgency: Urgency? = none }

pub fn Care.label(self) -> Text {
  specialty = @specialty?.label else "All specialties"
  if @urgency is some(urgency) { "{specialty}, {urgency.name}" } else { specialty }
}

test "nobody is admitted to a hospital for care that it doesn't offer" {
  counts = counts_in(each(first_year..=last_year))
  expect counts.all(count => towns[count.hospital].offers.has(count.specialty))
}

test "a year is the same each time, and differs from the next" {
  expect counts_in(2025) == counts_in(2025) and counts_in(2025) != counts_in(2026)
}

test "about one resident in fifteen is admitted each year" {
  admissions = counts_in(last_year).sum(count => count.admissions)
  expect towns.sum(town => town.population) / admissions == 15
}

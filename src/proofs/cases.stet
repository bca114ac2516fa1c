// What follows from the way that cases are counted.

part of cases

pub proof fn cases_join(a: [Application], b: [Application], name: Text, since: Date?, as_of: Date) {
  claim cases_in(a + b, name, since, as_of)
    == cases_in(a, name, since, as_of).plus(cases_in(b, name, since, as_of))

  prove filed_in(a + b, name, since, as_of)
    == filed_in(a, name, since, as_of) + filed_in(b, name, since, as_of)
  prove carried_in(a + b, name, since, as_of)
    == carried_in(a, name, since, as_of) + carried_in(b, name, since, as_of)
}

pub proof fn one_case_each_at_most(
  applications: [Application],
  permit_type: Str,
  since: Date?,
  as_of: Date,
) {
  claim cases_in(applications, permit_type, since, as_of).size() <= applications.size

  if applications.size > 0 {
    one_case_each_at_most(applications[..applications.size - 1], permit_type, since, as_of)
  }
}

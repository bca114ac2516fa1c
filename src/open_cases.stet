// Searches a list for its open cases, and finds their remaining waits.

part of permit_waits

fn Report.remaining_waits_in_parts(
  self,
  applications: [Application],
  percent: Percent,
  part_size: Size,
) -> List<OpenCase> fails BadHistory {
  require part_size > 0

  claim fails == applications.any(application => @refuses(application))
  claim if fails bad { @refuses_first(applications, bad.index, bad.problem) }
  claim if succeeds { @lists_open_cases(applications, 0, percent, result) }

  found = parallel.filled_by(applications.size.ceil_div(part_size), part => {
    @open_cases_in(applications.chunk_up_to(part, part_size), part * part_size, percent)
  })

  proof parts_join(self, applications, percent, part_size, found, found.size)
  found.flatten()
}

// Searches part of a list, which starts at `first_index` in the whole.
inline fn Report.open_cases_in(
  self,
  applications: [Application],
  first_index: Size,
  percent: Percent,
) -> List<OpenCase> fails BadHistory {
  claim fails == applications.any(application => @refuses(application))
  claim if fails bad {
    @refuses_first(applications, bad.index - first_index, bad.problem)
  }

  claim if succeeds {
    @lists_open_cases(applications, first_index, percent, result)
  }

  positions = history.find_open(applications, @as_of)
  var found = List<OpenCase>()
  found.reserve_exact(positions.size)
  for done, at in positions {
    invariant found.size == done and every i in 0..done {
      application = applications[positions[i]]
      found[i].index == first_index + positions[i]
        and not application.runs_backward()
        and @is_outlook(
          application.permit_type,
          application.age_on(@as_of.day_number()),
          percent,
          found[i].remaining,
        )
    }

    index = first_index + at
    so_far = applications[at].wait(@as_of) catch problem { fail BadHistory { index, problem } }
    age = (so_far else never).age()
    found.push(OpenCase {
      index,
      remaining: @remaining(applications[at].permit_type, age, percent),
    })
  }

  found
}

inline fn Report.remaining(self, permit_type: Str, age: Age, percent: Percent) -> Int? {
  claim @is_outlook(permit_type, age, percent, result) by {
    prove every applications: List<Application> {
      if @describes(applications) {
        cases = cases_in(applications, permit_type, @since, @as_of)
        is_remaining_wait(cases.filed, cases.carried, age, percent, result)
      }
    } by {
      counted = cases_in(applications, permit_type, @since, @as_of)
      if @curves.get(permit_type) is some(found) {
        curve.remaining_waits_are_exact(found, counted.filed, counted.carried, age, percent, result)
      } else {
        no_cases_give_no_answer(counted.filed, age, percent)
      }
    }
  }

  position = try @shortcuts.position(@curves, permit_type)
  @curves.value_at(position).remaining(age, percent)
}

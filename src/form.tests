import ./helpers { job_of }
import ./length { inch, millimeter }

fn filled_in(take form: Form, answers: [Str]) -> Form {
  for index, answer in answers { form.fields[index].answer = :typed(answer) }
  form
}

test "a new part needs only its size" {
  job = job_of([], [])
  expect filled_in(for_part(job, 0), ["", "30 1/2", "600mm"]).apply(job).job.parts == [
    Part {
      name: "Part",
      length: 61 * inch / 2,
      width: 600 * millimeter,
      quantity: 1,
      grain: :lengthwise,
    },
  ]
}

test "a bad answer is pointed out" {
  job = job_of([], [])
  form = for_stock(job, 0)
  expect filled_in(form, ["Oak", "", "48"]).apply(job) fails BadField { question: :length, .. }
  expect filled_in(form, ["Oak", "96", "0"]).apply(job) fails BadField { question: :width, .. }
  count = each("0", "-1", "1.5", "10000")
  expect filled_in(form, ["Oak", "96", "48", count]).apply(job) fails BadField {
    question: :on_hand,
    ..,
  }
}

test "accepting a form untouched changes nothing" (part: Part, stock: Stock, settings: Settings) {
  job = Job {
    settings,
    parts: [Part { ..part, name: "Door" }],
    stock: [Stock { ..stock, name: "Oak" }],
  }.respelled()

  for form in [for_part(job, 0), for_stock(job, 0), for_settings(settings)] {
    expect form.apply(job).job == job
  }
}

test "changing the unit keeps the blade's width and the trim" {
  job = job_of([], [], trim: inch / 4)
  var form = for_settings(job.settings)
  form.field(:unit).answer = :chosen([], Int(Unit.millimeters))
  expect form.apply(job).job.settings == Settings { ..job.settings, unit: :millimeters }
}

import ../share/charter { Charter }
import ../share/days { Weather }
import ../share/working { work_out }
import ./samples { entry, feb, sample_charter }

fn first_report(figures: Figures) -> ReportV1 {
  (issued_at, found) = (Moment.epoch(), figures.assess())
  ReportV1 { number: 2, issued_at, analyst: "Ida", remarks: "By buoy", figures, found }
}

test "a first report keeps all that it saved, and gets the working that it was shown with" {
  days: List<Day> = [
    Day { date: feb(1), run: entry(feb(1), 288).run, weather: Weather { wind: 4, waves: 1.25 } },
    Day { date: feb(2), run: entry(feb(2), 200).run, weather: Weather { wind: 5, waves: 1 } },
    Day { date: feb(5), run: entry(feb(5), 162, 12).run, weather: Weather { wind: 2, waves: 0.5 } },
  ]

  saved = first_report(Figures { charter: sample_charter(), days, has_arrived: true })
  Report { number, issued_at, analyst, remarks, figures, found, working } = saved.with_working()
  expect ReportV1 { number, issued_at, analyst, remarks, figures, found } == saved
  expect working == Working {
    days: [
      WorkedDay { speed: 12, standing: :counts },
      WorkedDay { speed: 8.33, standing: :too_windy },
      WorkedDay { speed: 13.5, standing: :counts },
    ],
    gaps: [Gap { first: feb(3), last: feb(4) }],
    shortfall: Shortfall { knots: 0.5, time_taken: 52, time_promised: 50 },
    hire_lost: 1_500,
  }
}

// The first reports had no margin, rule on currents or day set aside, and without those every
// answer has to be as it was. If the sums in share/ change even that on purpose, retire this test,
// and leave the copy as it is.
test "the copy agrees with the sums that it was taken from" (drawn: Terms, days: List<Day>) {
  terms = Terms { ..drawn, margin: none, currents: :ignored }
  figures = Figures {
    charter: Charter { ..sample_charter(), terms },
    days: Map
      .of(days, day => (day.date, Day { ..day, set_aside: none }))
      .values()
      .sorted_by(day => day.date),
    has_arrived: true,
  }

  expect first_report(figures).with_working().working == work_out(figures, figures.assess())
}

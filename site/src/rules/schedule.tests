import ./helpers { day }
import ./period { Period, Until }

fn duty(about: Str, from: Second, to: Second, until: Until) -> Duty {
  Duty {
    span: Span { from, to },
    reason: :clock(Period { rule: :project, about, event: none, start: none, until }),
  }
}

fn in_year(year: Int) -> Until { :day(day("{year}-01-01")) }

fn outline(length: Second, duties: [Duty]) -> List<Text> {
  schedule(length, duties).map(range => "{range.span.from}-{range.span.to} {range.reason.about()}")
}

test "the latest date wins only where the periods overlap" {
  duties = [
    duty("base", 0, 100, in_year(2020)),
    duty("late", 20, 60, in_year(2030)),
    duty("middle", 10, 80, in_year(2025)),
    duty("early", 85, 90, in_year(2019)),
  ]
  expect outline(100, duties)
    == ["0-10 base", "10-20 middle", "20-60 late", "60-80 middle", "80-100 base"]
}

test "an unstarted clock beats any date, and a hold of one second beats that" {
  duties = [
    duty("far", 0, 100, in_year(9999)),
    duty("open", 10, 90, :open_ended),
    duty("hold", 50, 51, :held),
  ]
  expect outline(100, duties)
    == ["0-10 far", "10-50 open", "50-51 hold", "51-90 open", "90-100 far"]
}

test "a tie doesn't split a range" {
  duties = [duty("inner", 40, 60, in_year(2030)), duty("outer", 0, 100, in_year(2030))]
  expect outline(100, duties) == ["0-100 outer"]
}

test "a duty that runs past the end stops there" {
  duties = [duty("base", 0, 100, in_year(2020)), duty("long", 90, 500, :held)]
  expect outline(100, duties) == ["0-90 base", "90-100 long"]
}

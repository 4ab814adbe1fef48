// The reasons why a request can't be billed.

pub type Problem = | end_of_calendar

pub Problem is Shown {
  fn text(self) -> Text {
    match self {
      :end_of_calendar => "the calendar ends with the year 9999"
    }
  }
}

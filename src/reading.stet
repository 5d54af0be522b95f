// What's known about one point of a tube.

pub type Reading = measured(Int) | missing

pub Reading is Shown {
  fn text(self) -> Text {
    match self {
      :measured(value) => "{value}"
      :missing => "missing"
    }
  }
}

pub fn Reading.value(self) -> Int? {
  match self {
    :measured(value) => value
    :missing => none
  }
}

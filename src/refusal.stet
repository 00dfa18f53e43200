// The reasons why the package refuses a call.

import ./numbers { max_magnitude }

// Each number is a position in one of the caller's lists, counted from 0.
pub type Refusal = conflicting_measurements(Size, Size) | bad_measurement(Size) | bad_target(Size)

pub Refusal is Shown {
  fn text(self) -> Text {
    usable = "from -{max_magnitude} to {max_magnitude}"
    match self {
      :conflicting_measurements(first, second) =>
        "measurements {first} and {second} give different values for one location"
      :bad_measurement(index) => "measurement {index} needs coordinates and a value {usable}"
      :bad_target(index) => "target {index} needs coordinates {usable}"
    }
  }
}

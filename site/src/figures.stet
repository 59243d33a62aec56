// How numbers and answers are written.
import ../../share/points { Answer }

// Points are kept in hundredths, so 1875 is "+18.75".
pub fn points_text(hundredths: Int) -> Text {
  sign = if hundredths > 0 { "+" } else if hundredths < 0 { "−" } else { "" }
  size = hundredths.abs()
  "{sign}{(size / 100).with_commas()}.{(size % 100).zero_pad(2)}"
}

expect points_text(123_405) == "+1,234.05"
  and points_text(-99) == "−0.99"
  and points_text(0) == "0.00"

pub view Points(hundredths: Int) {
  <span class="points" class.success={hundredths > 0} class.danger={hundredths < 0}>
    {points_text(hundredths)}
  </span>
}

pub table answer_text(answer: Answer) -> Str {
  :yes => "Yes"
  :no  => "No"
}

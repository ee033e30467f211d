// Why a comparison can't be made.
pub type Problem =
  | empty_delay_range
  | costs_too_large
  | offset_too_large
  | empty_stretch_range
  | stretch_too_large

pub Problem is Shown {
  fn text(self) -> Text {
    match self {
      :empty_delay_range => "the range of delays ends before it starts"
      :costs_too_large => "the cost of leaving every event unmatched doesn't fit in an Int"
      :offset_too_large => "two events were paired whose offset doesn't fit in an Int"
      :empty_stretch_range => "the range of stretches ends before it starts"
      :stretch_too_large => "an expected time doesn't fit in an Int once it's stretched"
    }
  }
}

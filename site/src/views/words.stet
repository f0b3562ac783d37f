// Wording that several views share.
import ../rules/street { Feature }
import ../rules/swing { Stop }
import ../rules/timeline { first_today }

pub fn capitalize(text: Str) -> Text { text[..1].upper_ascii() + text[1..] }

pub fn title_of(stop: Stop) -> Text {
  match stop {
    :rest => "Today"
    :back(reach) => "{capitalize(reach.span)} ago"
    :front(reach) => "{capitalize(reach.span)} from now"
  }
}

// How these features look today.
pub fn facts_of(features: [Feature]) -> List<Text> {
  features.map(feature => Text(first_today().fact(feature)))
}

expect title_of(:back(:hour)) == "An hour ago"
expect title_of(:front(:ten_years)) == "Ten years from now"

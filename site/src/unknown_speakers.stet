// The warning about speakers whom the roll doesn't have on a sitting's day.

pub view UnknownSpeakers(labels: List<Text>) {
  if not labels.is_empty() {
    <p class="alert warning unknown-speakers">
      <span>
        if labels.size == 1 { "Unknown speaker: " } else { "Unknown speakers: " }
        for i, label in labels key i {
          if i > 0 { "; " }
          <b>{label}</b>
        }
        ". Their words will be nobody's, unless the label or the "
        <a href="/roll">"roll"</a>
        " is put right."
      </span>
    </p>
  }
}

pub fn listed(labels: [Text]) -> Text { labels.map(label => "“{label}”").join(" or ") }

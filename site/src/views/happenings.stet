import ../rules/calendar { describe }
import ../rules/story { Happening }

// A list of moments in the story, in which those that she caused stand out.
pub view Happenings(happenings: [Happening]) {
  <ol class="happenings">
    for happening in happenings {
      <li class.hers={happening.is_hers}><b>"{describe(happening.time)}. "</b>{happening.words}</li>
    }
  </ol>
}

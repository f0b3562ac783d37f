// The storybook's words for each end of each swing.
import ../rules/calendar { Reach }

pub table headline(reach: Reach, is_rescued: Bool) -> Str {
  :hour         | false => "Biscuit is lost"
  :hour         | true  => "Biscuit is safe"
  :week         | false => "The bakery has closed"
  :week         | true  => "The bakery is open"
  :year         | false => "The green is a car park"
  :year         | true  => "The green is in flower"
  :ten_years    | false => "The library is a ruin"
  :ten_years    | true  => "The library is saved"
  :thirty_years | false => "The street is flooded"
  :thirty_years | true  => "The bank holds"
  :sixty_years  | false => "The motorway has come"
  :sixty_years  | true  => "Linnet Street is saved"
}

pub fn troubled_scene(reach: Reach) -> Str {
  match reach {
    :hour => """
      Mr Finch stands in the rain, calling and calling. If only somebody had told him about that
      gate.
      """
    :week => """
      Rosa Bell was forty pounds short. For the first time in a hundred years, the street doesn't
      smell of bread.
      """
    :year => """
      The council's report said that nothing grew there. Nobody could say that it was wrong.
      """
    :ten_years => """
      The beams had been rotting under that tarpaulin for years. Mending them would have taken a
      warning, and money too.
      """
    :thirty_years => """
      Only the elm's roots were holding the brook in. Another tree should have been coming up behind
      it.
      """
    :sixty_years => """
      An old woman in a red scarf listens to the traffic. She could have stopped it, with a word of
      warning in good time and a whole living street behind her.
      """
  }
}

pub fn rescued_scene(reach: Reach) -> Str {
  match reach {
    :hour => """
      He is wet, frightened and exactly where he should be. Mr Finch keeps the letter, and never
      learns who wrote it.
      """
    :week => """
      Rosa tells everyone about the sock full of coins in the flour. Nobody believes her, but they
      all stay for a bun.
      """
    :year => """
      People come from three streets away to see the poppies. The car park is built somewhere else.
      """
    :ten_years => """
      The books are dry, and the clock is going. A young woman in a red scarf has three of them
      overdue.
      """
    :thirty_years => """
      The brook roars under the bridge and stays there. Nobody remembers planting that willow.
      """
    :sixty_years => """
      Everyone has come out to dance. An old woman in a red scarf looks straight at the swing, and
      waves. She remembers.
      """
  }
}

// These have to be true whatever has been altered.
pub fn past_scene(reach: Reach) -> Str {
  match reach {
    :hour => """
      It's three o'clock again, and there isn't a sign of rain. Biscuit is sniffing round the
      garden.
      """
    :week => """
      The miller has just been. Rosa Bell is indoors, reading a letter from her landlord for the
      third time.
      """
    :year => """
      The council has been measuring the green, and somebody has brought a caravan that won't move
      for ages.
      """
    :ten_years => """
      Wren won't be born until next year. It's a busy afternoon at the library, and the milkman has
      stopped for a chat.
      """
    :thirty_years => """
      Mr Finch has red hair! The whole street is mending things this summer, and a wall is going up
      by the brook.
      """
    :sixty_years => """
      It's the morning that the playground opens. The swing has never been sat on, and the mayor is
      late.
      """
  }
}

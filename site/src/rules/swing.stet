// Where the swing may go next. A swing is a back end and then a front end, and its height can only
// change between one swing and the next. That's what keeps the two ends equally far from today.
import ./calendar { Reach, today }

// A place where the swing can hang still.
pub type Stop = rest | back(Reach) | front(Reach)

// The time that she sees from there.
pub fn Stop.time(self) -> Int {
  // The back of a swing is in the past, and its front is in the future.
  claim (result < today) == (self is :back(_)) and (result > today) == (self is :front(_))

  match self {
    :rest => today
    :back(reach) => -reach.minutes
    :front(reach) => reach.minutes
  }
}

pub fn Stop.reach(self) -> Reach? {
  match self {
    :rest => none
    :back(reach) | :front(reach) => reach
  }
}

// Where one more pump leads, unless she's as high as the swing goes.
pub fn Stop.pumped(self) -> Stop? {
  reach = @reach() else return :front(:hour)
  :front(try reach.higher())
}

// Where dragging her feet leads, unless she has stopped already.
pub fn Stop.slowed(self) -> Stop? {
  reach = try @reach()
  if reach.lower() is some(lower) { :front(lower) } else { :rest }
}

pub type Swing {
  pub readonly stop: Stop = :rest,
  // The highest that she has ever swung.
  pub readonly highest: Reach? = none,
}
  claim @stop.time().abs() <= (@highest?.minutes else 0)

pub fn Swing.new(highest: Reach? = none) -> Swing { Swing { highest } }

pub fn Swing.has_reached(self, reach: Reach) -> Bool { reach.minutes <= (@highest?.minutes else 0) }

// The highest that the next swing can be. A new height takes a pump of its own.
pub fn Swing.limit(self) -> Reach {
  highest = @highest else return :hour
  highest.higher() else highest
}

// Moves to the next stop on the way to `goal`, which may be several swings off.
pub fn Swing.advance(edit self, goal: Stop) {
  // From the past she always goes to the future that's equally far from today, and there's no other
  // way into the future.
  claim if (old @stop).time() < today or @stop.time() > today {
    @stop.time() == -(old @stop).time()
  }

  // She never skips a height that she hasn't reached before.
  claim @stop.time().abs() <= (old self).limit().minutes

  // A height that she has reached stays reached.
  claim (@highest?.minutes else 0) >= ((old @highest)?.minutes else 0)

  // No height counts as reached until she has swung that far.
  claim @highest == old @highest or @highest == @stop.reach()

  // A goal in the past that's within her limit is reached as soon as the last swing has ended.
  claim if (old @stop).time() >= today and -(old self).limit().minutes <= goal.time() <= today {
    @stop == goal
  }

  if @stop is :back(reach) {
    @stop = :front(reach)
  } else if goal.reach() is some(wanted) {
    @begin_swing(wanted)
  } else {
    @stop = :rest
  }
}

fn Swing.begin_swing(edit self, wanted: Reach) {
  limit = @limit()
  if Int(wanted) >= Int(limit) {
    @highest = limit
    @stop = :back(limit)
  } else {
    @stop = :back(wanted)
  }
}

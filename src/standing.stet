// Decides which points of a debate stand. Points are numbered from 0, and `objectors[point]` lists
// the points that object to it.

pub type Standing = stands | fallen | deadlocked

pub spec fn is_well_formed(objectors: [List<Size>]) -> Bool {
  every against in objectors {
    every other in against { other < objectors.size }
  }
}

// Each point of the circle has an objection from inside it, and no standing one from outside. This
// also covers tangles of several circles, and whatever hangs on one.
spec fn is_unanswered(circle: [Int], objectors: [List<Size>], standings: [Standing]) -> Bool {
  every point in circle {
    0 <= point < objectors.size
      and any other in objectors[point] { circle.has(other) }
      and every other in objectors[point] { circle.has(other) or standings.get(other) != :stands }
  }
}

// Every point begins undecided, and is settled only once its objections force that. A circle can't
// force itself, so it's left as it began.
pub fn judge(objectors: [List<Size>]) -> List<Standing> {
  proved require is_well_formed(objectors)
  claim terminates
  claim result.size == objectors.size

  // A point stands exactly when every objection to it has fallen.
  claim every point, against in objectors {
    (result[point] == :stands) == every other in against { result[other] == :fallen }
  }

  // A point falls exactly when a standing one attacks it.
  claim every point, against in objectors {
    (result[point] == :fallen) == any other in against { result[other] == :stands }
  }

  // A circle with no outside answer stays undecided.
  claim every circle: [Int] {
    if is_unanswered(circle, objectors, result) {
      every point in circle { result[point] == :deadlocked }
    }
  }

  var standings = List.filled(objectors.size, Standing.deadlocked)
  loop {
    invariant every point, against in objectors {
      if standings[point] == :stands {
        every other in against { standings[other] == :fallen }
      }
    }

    invariant every point, against in objectors {
      if standings[point] == :fallen {
        any other in against { standings[other] == :stands }
      }
    }

    // No point of an unanswered circle can be the first of them to be settled.
    invariant every circle: [Int] {
      if is_unanswered(circle, objectors, standings) {
        every point in circle { standings[point] == :deadlocked }
      }
    }

    decreases standings.count(each => each == :deadlocked)

    next = find_forced(objectors, standings) else return standings
    standings[next] = forced_by(objectors[next], standings)
  }
}

// Finds an undecided point that can now be settled.
fn find_forced(objectors: [List<Size>], standings: [Standing]) -> Size? {
  for point, against in objectors {
    if standings[point] == :deadlocked and forced_by(against, standings) != :deadlocked {
      return point
    }
  }

  none
}

fn forced_by(against: [Size], standings: [Standing]) -> Standing {
  if against.any(other => standings[other] == :stands) { return :fallen }
  if against.all(other => standings[other] == :fallen) { :stands } else { :deadlocked }
}

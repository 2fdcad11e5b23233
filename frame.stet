// A new frame, prepared so that every history can look for its next detection in it.

import ./costs { BadNumber, Costs, checked }
import ./reading { DetectionId }

pub type Frame<Detection> {
  pub readonly number: Size,
  pub readonly detections: [Detection],
  pub readonly noise_costs: List<F64>,
  // In order of position.
  pub readonly places: List<Place>,
}
  claim @noise_costs.size == @detections.size
  claim every later in 0..@places.size {
    every at in 0..later { @places[at].position <= @places[later].position }
  }

pub data Place { position: F64, index: Size }

pub fn prepare<C: Costs>(costs: C, number: Size, detections: [C.Detection]) -> Frame<C.Detection>
    fails BadNumber {
  from detections
  claim if succeeds {
    result.number == number and identical(result.detections, detections)
  }

  claim if succeeds {
    result.noise_costs.size == detections.size and every index, detection in detections {
      identical(result.noise_costs[index], costs.noise_cost(detection))
    }
  }

  claim if succeeds { is_placed_by(result, costs) }
  claim if fails bad {
    bad.earlier is none and bad.detection.frame == number and bad.detection.index < detections.size
  }

  var noise_costs = List<F64>(), places = List<Place>()
  for index, detection in detections {
    invariant places.size == index and noise_costs.size == index
    invariant every at, place in places {
      place.index == at
        and identical(place.position, costs.position(detections[at]))
        and not place.position.is_nan()
    }

    (noise_cost, place) = measure(costs, detection, DetectionId { frame: number, index })
    noise_costs.push(noise_cost)
    places.push(place)
  }

  places.sort_by(place => place.position)
  Frame { number, detections, noise_costs, places }
}

// A detection's cost as noise, and its place.
pub fn measure<C: Costs>(costs: C, detection: C.Detection, id: DetectionId) -> (F64, Place)
    fails BadNumber {
  noise_cost = checked(costs.noise_cost(detection), :noise_cost, id)
  (
    noise_cost,
    Place { position: checked(costs.position(detection), :position, id), index: id.index },
  )
}

// The detections whose positions are from low to high, including both.
pub fn Frame.between(self, low: F64, high: F64) -> [Place] {
  claim every place in @places {
    if low <= place.position <= high {
      any found in result { found.index == place.index }
    }
  }

  rest = @places[@places.partition_point(place => place.position < low)..]
  rest[..rest.find_where(place => place.position > high) else rest.size]
}

// Whether every detection has a place, at the position that the costs give it.
pub spec fn is_placed_by<C: Costs>(frame: Frame<C.Detection>, costs: C) -> Bool {
  every index, detection in frame.detections {
    any place in frame.places {
      place.index == index and identical(place.position, costs.position(detection))
    }
  }
}

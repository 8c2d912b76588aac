// One puzzle: a buried floor, the parking lot over it, and the terms of the permit to dig there.
import ./floor { Floor }
import ./grid { Slab }
import ./symmetry { Symmetry }

// A car stands on two slabs, this one and the one below it, and neither can be lifted.
pub data Car { front: Slab }

pub data Site {
  id: Text,
  name: Text,
  story: Text,
  floor: Floor,
  // The ones that the floor was laid by. They feed the hints, and have no say in who wins.
  symmetries: List<Symmetry>,
  // The slabs that the builders had up when the work stopped.
  opened: List<Slab>,
  cars: List<Car>,
  // How many more may be lifted, and how many an expert would need.
  permit: Size,
  par: Size,
}

pub fn Car.stands_on(self, slab: Slab) -> Bool {
  claim result == (slab.column == @front.column and 0 <= slab.row - @front.row <= 1)

  slab.column == @front.column and (slab.row == @front.row or slab.row - 1 == @front.row)
}

pub fn Site.has_car_on(self, slab: Slab) -> Bool {
  claim every car in @cars { result or not car.stands_on(slab) }
  claim if result {
    any car in @cars { car.stands_on(slab) }
  }

  @cars.any(car => car.stands_on(slab))
}

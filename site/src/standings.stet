// The cars' figures, questions and declines, which follow their logs.
import ./choice
import ./household
import ./rules/standing { standing_of }

pub live chosen = standing_of(choice.log)

// Keeping every car's whole standing would slow each change.
pub live by_car = Map.of(household.garage.cars, car => (car.id, standing_of(car.log).in_brief()))

// Each car's figures, questions and decline, which follow its log.
import ./choice
import ./household
import ./rules/log { FuelLog }
import ./rules/standing { standing_of }

pub live by_car = Map.of(household.garage.cars, car => (car.id, standing_of(car.log)))

// This stands in once another tab has removed the chosen car. It's a constant so that `chosen`
// can borrow either side, and doesn't copy a long log's standing at each change.
const no_car = standing_of(FuelLog())

pub live chosen = @by_car.get(choice.car_id) else no_car

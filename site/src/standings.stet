// Each car's figures, questions and decline, which follow its log.
import ./choice
import ./household
import ./rules/log { FuelLog }
import ./rules/standing { Standing, standing_of }

pub live by_car = Map.of(household.garage.cars, car => (car.id, standing_of(car.log)))

// This is an empty log's once another tab has removed the chosen car.
pub live chosen: Standing = @by_car.get(choice.car_id) else standing_of(FuelLog())

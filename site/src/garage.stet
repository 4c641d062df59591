// What the page knows. Other files can change it only by calling the functions here.
import ./cars { Model, car_of }
import ./limits { Limits }
import ./sample { sample_stock }
import ./search { find_offers }

pub var model = Model.nagare
pub var limits = Limits {}
pub var stock = sample_stock()

pub live car = car_of(@model)
pub live offers = find_offers(@car, @limits, @stock)

pub fn choose_model(model: Model) { @model = model }

// What the page knows. Other files can change it only by calling the functions here.
import json { Json }
import storage
import ./cars { Model, car_of }
import ./limits { Limits }
import ./sample { sample_stock }
import ./search { find_offers }

// The car that's being worked on. Each tab has its own, so a garage can keep one open for each bay.
data Job { model: Model = :nagare }
Job is Json

live job = storage.slot("job", Job {}, area: :session)
live saved_limits = storage.slot("limits", Limits {})

pub var stock = sample_stock()

pub live model = @job.value.model
pub live limits = @saved_limits.value
pub live car = car_of(@model)
pub live offers = find_offers(@car, @limits, @stock)

pub fn choose_model(model: Model) { @job.set(Job { model }) }

pub fn set_limits(limits: Limits) { @saved_limits.set(limits) }

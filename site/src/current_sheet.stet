// Which job sheet is open, if any.
import ./book { Job }
import ./search { OfferId }

// Either is looked up afresh, so that the sheet follows any change that another tab makes.
pub type Subject = offer(OfferId) | job(Job)

pub var subject: Subject? = none

pub fn open_offer(id: OfferId) { @subject = :offer(id) }

pub fn open_job(job: Job) { @subject = :job(job) }

pub fn close() { @subject = none }

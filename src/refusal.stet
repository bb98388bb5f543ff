// Why something can't be done with an animal. A client gets the case's name as the error's code.
import error

pub type Refusal =
  | reclaimed
  | adopted
  | stray_hold
  | medical_hold
  | not_first_in_queue
  | not_in_queue
  | queue_full
  | no_such_medical_hold
  | too_many_medical_holds
  | already_offered
  | too_many_offers
  | no_offer
  | not_overdue
  | clock_went_back

pub fn Refusal.error(self) -> error.Error {
  match self {
    :reclaimed => error.conflict("This animal is back with its owner.", code: "{self}")
    :adopted => error.conflict("This animal has been adopted.", code: "{self}")
    :stray_hold => error.conflict("This animal's waiting period isn't over.", code: "{self}")
    :medical_hold => error.conflict("This animal is on a medical hold.", code: "{self}")
    :not_first_in_queue => error.conflict("The adopter isn't first in the queue.", code: "{self}")
    :not_in_queue => error.new(404, "The adopter isn't in this animal's queue.", code: "{self}")
    :queue_full => error.conflict("This animal's queue is full.", code: "{self}")
    :no_such_medical_hold => error.new(404, "This animal has no such medical hold.", code: "{self}")
    :too_many_medical_holds => error.conflict("This animal has too many holds.", code: "{self}")
    :already_offered => error.conflict("This animal has an open offer.", code: "{self}")
    :too_many_offers => error.conflict("This animal has had too many offers.", code: "{self}")
    :no_offer => error.conflict("The adopter has no open offer for this animal.", code: "{self}")
    :not_overdue => error.conflict("The adopter still has time to collect.", code: "{self}")
    :clock_went_back => error.conflict(
      "The settings were saved on a date over two days after today, so check the clock, save the settings again, and close any past dates that were missed.",
      code: "{self}",
    )
  }
}

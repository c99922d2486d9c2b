// The page's state: the saved challenge, and what follows from it.
import storage
import ./rules/review { DayKey, review_of }
import ./rules/sample { sample_challenge }

live saved = storage.slot("challenge", sample_challenge())

pub live challenge = @saved.value
pub live current = review_of(@challenge)

var chosen: DayKey? = none
live chosen_case = if @chosen is some(id) { @current.case(id) } else { none }
pub live shown_case = if @chosen_case is none { @current.queue.first() } else { @chosen_case }

pub fn show(id: DayKey) { @chosen = id }

// The page's state: the saved challenge, and what follows from it.
import storage
import ./rules/review { review_of }
import ./rules/sample { sample_challenge }

live saved = storage.slot("challenge", sample_challenge())

pub live challenge = @saved.value
pub live current = review_of(@challenge)

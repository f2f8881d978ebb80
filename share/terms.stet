import time
import ./listing { Paragraph }
import ./price { Price }

// What a buyer offers, and so what a holder has to match.
pub data Terms { price: Price, closing: time.Date }

// What a buyer fills in. Only the trustees read `message`, and it's no part of the terms.
pub data Proposal { terms: Terms, message: Paragraph = "" }

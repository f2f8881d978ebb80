import time
import ./price { Price }

// What a buyer offers, and so what a holder has to match.
pub data Terms { price: Price, closing: time.Date }

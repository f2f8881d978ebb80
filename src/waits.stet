// Taking a holder off gives them time to object, before any offer can be chosen.
import email { Email }

pub data Wait { email: Email, until: Moment }

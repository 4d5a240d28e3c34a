# After the Appeal

An HTTP service on Postgres that follows an overturned benefit decision into the later decisions
that relied on it, and reopens only the affected months, in order.

"""Writes the requests that staff send. A draft is a path and a body, and can be sent later."""
from .client import call, send


def period(first, last):
    return {
        name: f"{2000 + number // 12}-{number % 12 + 1:02}"
        for name, number in [("from", first), ("through", last)]
    }


def award(months, kroner):
    """No two neighboring months are equal, which makes the longest requests and replies."""
    return [{**period(month, month), "kroner": kroner + month % 2} for month in range(months)]


def draft_appeal(id, version, rates, reason="Medhold"):
    return f"/decisions/{id}/appeals", {"version": version, "reason": reason, "award": rates}


def draft_confirmations(case_path, entries, reason="Ingen virkning"):
    """Each entry has a `decision_id` and a `version`, as those of a queue do."""
    listed = [{"decision_id": each["decision_id"], "version": each["version"]} for each in entries]
    return f"{case_path}/confirmations", {"reason": reason, "decisions": listed}


class Case:
    def __init__(self, token, months):
        self.token, self.months = token, months
        self.path = f"/cases/{call(token, '/cases', {'title': 'Sak'})['id']}"

    def grounds(self, ground_ids, pieces):
        """Relies on every month of each of those decisions, in `pieces` grounds of equal length."""
        length = self.months // pieces
        periods = [period(first, first + length - 1) for first in range(0, self.months, length)]
        quoted = [{"decision_id": id, "version": self.version(id)} for id in ground_ids]
        return [{**ground, **each} for ground in quoted for each in periods]

    def record(self, ground_ids, pieces=1):
        grounds = self.grounds(ground_ids, pieces)
        body = {"title": "Ø" * 200, "award": award(self.months, 0), "grounds": grounds}
        return call(self.token, f"{self.path}/decisions", body)["id"]

    def version(self, id):
        return call(self.token, f"/decisions/{id}")["version"]

    def draft_appeal(self, id, kroner):
        return draft_appeal(id, self.version(id), award(self.months, kroner), reason="Å" * 4000)

    def appeal(self, id, kroner, copy=0):
        return call(self.token, *self.draft_appeal(id, kroner), copy)

    def draft_correction(self, id, ground_ids, pieces=1):
        body = {"version": self.version(id), "reason": "Å" * 4000}
        return f"/decisions/{id}/corrections", {**body, "grounds": self.grounds(ground_ids, pieces)}

    def correct(self, id, ground_ids, pieces=1):
        return send(self.token, *self.draft_correction(id, ground_ids, pieces))

    def queue(self):
        return call(self.token, f"{self.path}/queue")["items"]

    def amend(self, entry, kroner, copy=0, overrides=()):
        body = {"version": entry["version"], "outcome": "amended", "reason": "Ny vurdering"}
        body.update(award=award(self.months, kroner), overrides=overrides)
        return send(self.token, f"/decisions/{entry['decision_id']}/reviews", body, copy)


def record_below_a_reopened_decision(case):
    """It doesn't rely on the reopened month, but the database has to trace each month to see that."""
    def record(months, grounds):
        body = {"title": "Vedtak", "award": award(months, 0), "grounds": grounds}
        return call(case.token, f"{case.path}/decisions", body)["id"]

    root = record(1, [])
    above = record(2, [{"decision_id": root, "version": 1, **period(0, 0)}])
    call(case.token, *draft_appeal(root, 1, award(1, 100)))
    return record(case.months, [{"decision_id": above, "version": 2, **period(1, 1)}])

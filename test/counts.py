# Builds the counts that the scripts open, and the links that carry them.
import base64, json


def link_to(site, seats, entries, **settings):
    sheet = json.dumps({"title": "Our commune", "seats": str(seats), "entries": entries, **settings})
    return site + "#count=" + base64.urlsafe_b64encode(sheet.encode()).decode().rstrip("=")


def list_without(name, votes):
    """A list without candidates."""
    return {"name": name, "votes": str(votes), "color": 0}


def list_with(name, candidates, additional):
    return {"name": name, "color": 0, "additional_votes": str(additional),
            "candidates": [{"name": person, "votes": str(votes)} for person, votes in candidates]}


def lists_with_votes(*votes):
    """Nord, Ost, Süd and West, or as many of them as are given votes."""
    return [list_without(name, own) for name, own in zip(["Nord", "Ost", "Süd", "West"], votes)]


def usual_lists():
    """Of 30 seats, these win 15, 9, 5 and 1."""
    return lists_with_votes(5000, 3000, 1600, 400)

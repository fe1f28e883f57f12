"""Makes links as Share does."""
import base64
import json


def link_to(islands):
    places = [[i, {"x": 200 + 150 * i, "y": 280}] for i in range(islands)]
    fjord = {"islands": places, "bridges": [], "goats": [], "settings": {}}
    return "#fjord=" + base64.b64encode(json.dumps(fjord).encode()).decode()


LINK = link_to(5)
QUESTION = "Replace your fjord with the one in this link?"

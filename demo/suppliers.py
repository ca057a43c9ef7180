"""Runs a command against two pretend suppliers on this machine, which stop when it ends.

    python3 demo/suppliers.py COMMAND [ARGUMENTS]

Whatever they're asked, they offer three nights in Lisbon from 2035-06-10.
"""
import http.server
import json
import os
import subprocess
import sys
import threading
import urllib.parse


def atlas_offer(id, room, beds, board, nightly, cancellation, hotel=("H100", "Miramar"), **other):
    terms = {
        "hotel": {"code": hotel[0], "name": hotel[1], "time_zone": "Europe/Lisbon"},
        "room": room, "beds": beds, "board": board, "currency": "EUR",
        "nightly_rates": [nightly] * 3,
        "child_rates": [{"min_age": 0, "max_age": 17, "per_night": 10}],
        "taxes": [
            {"name": "VAT", "percent": 6, "due": "at_booking"},
            {"name": "city tax", "amount": 4, "per": "guest_night", "min_age": 13, "due": "at_hotel"},
        ],
        "cancellation": cancellation,
    }
    return {"type": "offer", "id": id, "terms": {**terms, **other}}


def borealis_rate(id, room, beds, meals, cents, cancellation):
    return {
        "rateId": id, "roomName": room, "bedding": beds, "mealPlan": meals,
        "price": {"cents": cents, "currency": "EUR"},
        "children": {"freeUnder": 6, "maxAge": 17, "centsPerNight": 1500},
        "fees": [{
            "label": "Tourist tax", "price": {"cents": 400, "currency": "EUR"},
            "basis": "perPersonPerNight", "fromAge": 13, "payAtProperty": True,
        }],
        "cancellation": cancellation,
    }


def run(command, changes, lists, port=0, **options):
    """Atlas reveals one batch of `changes` at each poll, and Borealis one of `lists`."""
    log, polls = [], {"atlas": 0, "borealis": 0}

    class Suppliers(http.server.BaseHTTPRequestHandler):
        def do_POST(self):
            self.rfile.read(int(self.headers["Content-Length"]))
            self.reply({"id": "s1"})

        def do_GET(self):
            url = urllib.parse.urlsplit(self.path)
            if url.path == "/availability":
                revision = polls["borealis"] = min(polls["borealis"] + 1, len(lists))
                status = "complete" if revision == len(lists) else "searching"
                return self.reply({"revision": revision, "status": status, "properties": lists[revision - 1]})

            if polls["atlas"] < len(changes):
                for change in changes[polls["atlas"]]:
                    log.append({**change, "number": len(log) + 1})
                polls["atlas"] += 1
            after = int(urllib.parse.parse_qs(url.query)["after"][0])
            self.reply({"done": polls["atlas"] == len(changes), "changes": log[after:]})

        def reply(self, value):
            body = json.dumps(value).encode()
            try:
                self.send_response(200)
                self.send_header("Content-Length", str(len(body)))
                self.end_headers()
                self.wfile.write(body)
            except ConnectionError:
                pass  # The command's deadline has passed.

        def log_message(self, *_):
            pass

    server = http.server.ThreadingHTTPServer(("127.0.0.1", port), Suppliers)
    threading.Thread(target=server.serve_forever, daemon=True).start()
    url = f"http://127.0.0.1:{server.server_port}"
    settings = {"ATLAS_URL": url, "ATLAS_TOKEN": "demo", "BOREALIS_URL": url, "BOREALIS_TOKEN": "demo"}
    try:
        return subprocess.run(command, env={**os.environ, **settings}, **options)
    finally:
        server.shutdown()
        server.server_close()


NO_REFUND = [{"penalty": {"percent": 100}}]
FLEXIBLE = [{"from": {"days_before": 2, "at": "18:00"}, "penalty": {"nights": 1}}]

CHANGES = [
    [
        atlas_offer("a1", "DLX KNG OCEAN VW", "King", "BB", 80, FLEXIBLE),
        atlas_offer("a2", "DLX KNG OCEAN VW", "King", "RO", 110, NO_REFUND),
    ],
    [
        atlas_offer("a3", "DLX KNG OCEAN VW", "King", "BB", 120, FLEXIBLE),
        atlas_offer("a4", "STD", "Double or twin", "RO", 70, NO_REFUND, hotel=("H200", "Casa Alfama")),
        atlas_offer("a5", "JR STE", "King", "RO", 190, FLEXIBLE, currency="USD"),
        atlas_offer("a6", "LOFT WITH SEA VIEW", "King", "RO", 140, NO_REFUND),
    ],
    [
        {"type": "withdrawal", "id": "a1"},
        atlas_offer("a3", "DLX KNG OCEAN VW", "King", "BB", 125, FLEXIBLE),
    ],
]

SEA_VIEW = ("Deluxe Room with Sea View", "1 king bed")
RATES = [
    borealis_rate("b1", *SEA_VIEW, "Room only", 32500, {"type": "nonRefundable"}),
    borealis_rate("b2", *SEA_VIEW, "Breakfast included", 40900, {
        "type": "schedule", "penalties": [{"from": "2035-06-07T00:00:00+01:00", "cents": 15000}],
    }),
    borealis_rate("b3", "Ocean Loft", "1 king bed", "Room only", 45000, {"type": "nonRefundable"}),
]
LISTS = [[], [{"code": "H100", "name": "Hotel Miramar", "rates": RATES}]]

if __name__ == "__main__":
    sys.exit(run(sys.argv[1:], CHANGES, LISTS).returncode if sys.argv[1:] else __doc__)

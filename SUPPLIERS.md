# The suppliers' APIs

Both take their token as `Authorization: Bearer …`, answer in JSON, and give a hotel the same `code`.
Unknown fields are ignored, and an optional one may be null. demo/suppliers.py has working examples.

## Atlas

`POST /searches` takes `city`, `check_in`, `check_out`, `adults`, `child_ages` and `currency`, and
answers `{"id": "s1"}`.

`GET /searches/s1/changes?after=N` answers with the changes after number N. They're numbered from 1,
with no gaps. An offer with an id that was used before replaces the earlier one.

    {"done": false, "changes": [
      {"type": "offer", "number": 1, "id": "a1", "terms": {…}},
      {"type": "withdrawal", "number": 2, "id": "a1"}]}

Amounts in the terms are decimal numbers, such as `120.50`. A `?` marks an optional field.

| Field | Meaning |
|-|-|
| `hotel` | `code`, `name` and an IANA `time_zone` |
| `room`, `beds`? | Free text |
| `board`, `extras`? | `RO`, `BB`, `HB`, `FB` or `AI`, and a list of free text |
| `currency` | Of every amount |
| `nightly_rates` | One for each night, for the adults, paid at booking |
| `child_rates`? | Each has `min_age`, `max_age` and `per_night` |
| `taxes` | Each has a `name`, and is `due` as `included`, `at_booking` or `at_hotel`. It has either a `percent` of the room and children, or an `amount` `per` `stay`, `night`, `guest` or `guest_night`, with `min_age`? and `max_nights`? |
| `cancellation` | Each rule has a `penalty`: `{"nights": 1}` for the first nights' rates, `{"percent": 50}` of what's paid at booking, or `{"amount": 25}`. It applies from booking, or `from`? `{"days_before": 2, "at": "18:00"}` in the hotel's time |

## Borealis

`GET /availability?city=…&arrive=…&nights=…&adults=…&children=4,8&currency=…` answers with everything
found so far. A rate that's no longer listed is withdrawn. `revision` never falls, except in a stale
reply, and `status` is `searching` or `complete`.

    {"revision": 3, "status": "searching", "properties": [
      {"code": "H100", "name": "Hotel Miramar", "rates": [{…}]}]}

Amounts are whole numbers of the currency's smallest unit.

| Field | Meaning |
|-|-|
| `rateId` | Unique in the reply |
| `roomName`, `bedding`?, `mealPlan`, `amenities`? | Free text, and a list of it |
| `price` | `cents` and `currency`, for the adults' whole stay with its taxes, paid at booking |
| `children`? | `freeUnder` an age, and from then to `maxAge`, `centsPerNight` |
| `fees` | Each has a `label`, a `price`, `payAtProperty`, `fromAge`? and a `basis`: `perStay`, `perNight`, `perPerson` or `perPersonPerNight` |
| `cancellation` | `{"type": "nonRefundable"}`, which loses what's paid at booking, or `{"type": "schedule", "penalties": [{"from": "2035-06-07T00:00:00+01:00", "cents": 15000}]}` |

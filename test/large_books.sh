#!/bin/sh
# Runs each report on large books: 100 chains of four sites, with LOTS lots passed down them, which
# is three transfers each. Every tenth lot's cloth has a backdated receipt, which would leave its
# mill short but for a ruling.
# The rows go straight into the database, since declaring takes longer.
set -e
command -v psql >/dev/null || { echo "psql isn't installed" >"$SKIP_FILE"; exit 0; }
lots=${LOTS:-30000}

export ADMIN_TOKEN=a-token-that-only-this-script-uses
"$PROGRAM" 2>server.log &
server=$!
trap 'kill $server' EXIT
curl -fs --retry 30 --retry-delay 1 --retry-connrefused "$URL/healthz" >/dev/null

psql -q -v ON_ERROR_STOP=1 -v lots="$lots" "$DATABASE_URL" <<'SQL'
insert into site (id, name, kind)
select n + 1, n, (array['spinner', 'mill', 'sewing', 'buyer'])[n % 4 + 1]
from generate_series(0, 399) n;

insert into certificate (id, number, site_id, grams, available_at, recorded_by)
select lot + 1, lot, lot % 100 * 4 + 1, 1000000, '2020-01-01'::timestamptz + lot * interval '1m', 1
from generate_series(0, :lots - 1) lot;

insert into transfer (id, sender_id, receiver_id, reference)
select lot * 3 + step, lot % 100 * 4 + step, lot % 100 * 4 + step + 1, lot
from generate_series(0, :lots - 1) lot, generate_series(1, 3) step;

insert into declaration
  (transfer_id, side, happened_at, grams, certified_percent, loss_percent, garments, declared_by)
select lot * 3 + step, side,
  '2020-01-01'::timestamptz + lot * interval '1m' + (step * 2 + late) * interval '24h'
    - (lot % 10 = 0 and step = 2 and side = 'receipt')::int * interval '1 year',
  (array[900000, 810000, 729000])[step], 100, loss, (array[0, 0, 3000])[step], 1
from generate_series(0, :lots - 1) lot, generate_series(1, 3) step,
  (values ('shipment', 0, 10), ('receipt', 1, null)) sides (side, late, loss);

insert into ruling
  (shipment_id, receipt_id, certified_grams, garments, shipped_at, received_at, reason, decided_by)
select s.id, r.id, s.grams, 0, s.happened_at, s.happened_at + interval '24h', 'Backdated', 1
from declaration s join declaration r using (transfer_id)
where s.side = 'shipment' and r.happened_at < s.happened_at;

analyze site, certificate, transfer, declaration, ruling;
SQL

# expect PATH TEXT [BODY]: the reply to a GET, or to a POST of that body, has that text.
expect() {
  curl -fsS -o reply.json -w "%{time_total} s  $1\n" -H "Authorization: Bearer $ADMIN_TOKEN" \
    ${3:+--json "$3"} "$URL$1"
  grep -qF "$2" reply.json || { head -c 500 reply.json; exit 1; }
}

expect /balances "\"supported_garments\":$((lots / 100 * 3000))"
expect /shortfalls '"items":[]'
expect '/sites/2/ledger?limit=10000' '"supported_grams":810000'
expect /certificates/1/impact "\"garments_losing_support\":3000,"
expect '/transfers?status=disputed' '"items":[]'
expect '/transfers?site_id=7' '"status":"confirmed"'
expect /transfers/1 '"status":"confirmed"'
expect '/transfers?status=decided' '"received_at":'

# The earliest time that there is puts the first lot's cloth ahead of its yarn.
expect /transfers/2/rulings '"status":"decided"' '{"certified_grams": 810000, "reason": "Again",
  "shipped_at": "0000-01-01T00:00:00Z", "received_at": "2020-01-06T00:00:00Z"}'
expect /shortfalls '"first":{"transfer_id":2,"at":"0000-01-01T00:00:00.000Z"'

#!/bin/sh
# Runs each report on large books: 100 chains of four sites, with LOTS lots passed down them, which
# is three transfers each. Every tenth lot's cloth has a backdated receipt, which would leave its
# mill short but for a ruling. Each kind and each site has a floor, and so does that cloth.
# The rows go straight into the database, since declaring takes longer.
set -e
command -v psql >/dev/null || { echo "psql isn't installed" >"$SKIP_FILE"; exit 0; }
lots=${LOTS:-30000}

export ADMIN_TOKEN=a-token-that-only-this-script-uses
"$PROGRAM" 2>server.log &
server=$!
trap 'kill $server' EXIT
curl -fs --retry 30 --retry-delay 1 --retry-connrefused "$URL/healthz" >/dev/null

psql -q -v ON_ERROR_STOP=1 -v lots="$lots" "$DATABASE_URL" <<'SQL'
insert into site (id, name, kind)
select n + 1, n, (array['spinner', 'mill', 'sewing', 'buyer'])[n % 4 + 1]
from generate_series(0, 399) n;

insert into certificate (id, number, site_id, grams, available_at, recorded_by)
select lot + 1, lot, lot % 100 * 4 + 1, 1000000, '2020-01-01'::timestamptz + lot * interval '1m', 1
from generate_series(0, :lots - 1) lot;

-- The first page of deliveries has references of 100 characters, nearly all of four bytes.
insert into transfer (id, sender_id, receiver_id, reference)
select lot * 3 + step, lot % 100 * 4 + step, lot % 100 * 4 + step + 1,
  case when step = 3 and lot < 10000 then lpad(lot::text, 100, '🧵') else lot::text end
from generate_series(0, :lots - 1) lot, generate_series(1, 3) step;

insert into declaration
  (transfer_id, side, happened_at, grams, certified_percent, loss_percent, garments, declared_by)
select lot * 3 + step, side,
  '2020-01-01'::timestamptz + lot * interval '1m' + (step * 2 + late) * interval '24h'
    - (lot % 10 = 0 and step = 2 and side = 'receipt')::int * interval '1 year',
  (array[900000, 810000, 729000])[step], 100, loss, (array[0, 0, 3000])[step], 1
from generate_series(0, :lots - 1) lot, generate_series(1, 3) step,
  (values ('shipment', 0, 10), ('receipt', 1, null)) sides (side, late, loss);

insert into ruling
  (shipment_id, receipt_id, certified_grams, garments, shipped_at, received_at, reason, decided_by)
select s.id, r.id, s.grams, 0, s.happened_at, s.happened_at + interval '24h', 'Backdated', 1
from declaration s join declaration r using (transfer_id)
where s.side = 'shipment' and r.happened_at < s.happened_at;

-- The kinds' floors would leave everyone short, but the sites' own come first.
insert into loss_floor (kind, site_id, shipment_id, loss_percent, starts_at, reason, recorded_by)
select kind, null::bigint, null::bigint, 50, '2019-01-01'::timestamptz, 'Surveyed', 1
from unnest(array['gin', 'spinner', 'mill', 'sewing']) kind
union all
select null, id, null, 10, '2019-01-01', 'Surveyed', 1 from site where kind <> 'buyer'
union all
select null, null, shipment_id, 5, null, 'Surveyed', 1 from ruling;

analyze site, certificate, transfer, declaration, ruling, loss_floor;
SQL

token=$ADMIN_TOKEN

# expect PATH TEXT [BODY]: the reply to a GET, or to a POST of that body, has that text.
expect() {
  curl -fsS -o reply.json -w "%{time_total} s  $1\n" -H "Authorization: Bearer $token" \
    ${3:+--json "$3"} "$URL$1"
  grep -qF "$2" reply.json || { head -c 500 reply.json; exit 1; }
}

# total FIELD: the sum of that field in the last reply.
total() { grep -o "\"$1\":[0-9]*" reply.json | awk -F: '{ n += $2 } END { printf "%.0f", n }'; }

# next: the `next` of the last reply.
next() { grep -o '"next":"[^"]*' reply.json | cut -d'"' -f4; }

expect /balances "\"supported_garments\":$((lots / 100 * 3000))"
expect /shortfalls '"items":[]'
expect '/sites/2/ledger?limit=10000' '"supported_grams":810000'
expect '/deliveries?limit=10000' '🧵9999","transfer_id":30000,'
expect "/deliveries?limit=10000&after=$(next)" '"items":[{"reference":"10000",'
expect "/deliveries?limit=10000&after=$(next)" '"reference":"29999",'

# To check a count that's beyond the end, the server has to go through every row.
[ "$(curl -sS -o reply.json -w '%{http_code}' -H "Authorization: Bearer $token" \
  "$URL/deliveries?after=$((lots + 1))-$(printf %064d 0)")" = 409 ]
expect '/deliveries?unsupported=true' '"items":[]'
expect /certificates/1/impact "\"garments_losing_support\":3000,"
expect /loss-floors/impact '"shipments_losing_support":0,'
expect '/loss-floors?limit=200' '"next":'
expect '/transfers?status=disputed' '"items":[]'
expect '/transfers?site_id=7' '"status":"confirmed"'
expect /transfers/1 '"status":"confirmed"'
expect '/transfers?status=decided' '"received_at":'

# Higher floors for the spinners leave a fifth of their fiber in the waste, and not a tenth.
psql -q -v ON_ERROR_STOP=1 "$DATABASE_URL" <<'SQL'
insert into loss_floor (site_id, loss_percent, starts_at, reason, recorded_by)
select id, 20, '2019-06-01', 'Surveyed again', 1 from site where kind = 'spinner';
SQL

expect /balances "\"supported_grams\":$((lots / 100 * 800000)),\"claimed_garments\":0,\
\"supported_garments\":0,\"understated_shipments\":$((lots / 100))}"
garments=$(total supported_garments) lacking=$(($(total claimed_grams) - $(total supported_grams)))
expect /shortfalls '"first_own":'
[ "$(total unsupported_grams)" = "$lacking" ]
expect '/loss-floors/impact?limit=10000' "\"garments_losing_support\":$((lots * 3000 - garments)),"
expect '/sites/1/ledger?limit=10000' '"loss_percent":20.00,"declared_loss_percent":10.00,'

# A factory's deliveries add up to its balance, and the unsupported ones have all that it lacks.
expect /accounts '"id":2,' '{"name": "sewing", "role": "site", "site_id": 3}'
token=$(curl -fsS -X POST -H "Authorization: Bearer $token" "$URL/accounts/2/token" | cut -d'"' -f4)
expect /balances '"site_id":3,'
claimed=$(total claimed_garments) supported=$(total supported_garments)
[ "$supported" -lt "$claimed" ]
expect '/deliveries?limit=10000' '"sender_id":3,'
[ "$(total claimed_garments) $(total supported_garments)" = "$claimed $supported" ]
expect '/deliveries?limit=10000&unsupported=true' '"sender_id":3,'
[ $(($(total claimed_garments) - $(total supported_garments))) = $((claimed - supported)) ]
token=$ADMIN_TOKEN

# The earliest time that there is puts the first lot's cloth ahead of its yarn.
expect /transfers/2/rulings '"status":"decided"' '{"certified_grams": 810000, "reason": "Again",
  "shipped_at": "0000-01-01T00:00:00Z", "received_at": "2020-01-06T00:00:00Z"}'
expect /shortfalls '"first":{"transfer_id":2,"at":"0000-01-01T00:00:00.000Z"'

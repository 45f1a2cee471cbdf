# Sizes From What You Kept

An HTTP service on Postgres that recommends a clothing size, by finding shoppers who kept the same
garments in the same sizes and seeing which size of this one they kept.

## Running it

Build it with `stet release`. Each kind of caller has its own list of `name:token` pairs, separated
by commas, and sends its token as a bearer token. The server creates its tables when it starts.

    export DATABASE_URL=postgres://localhost/sizes
    M=$(openssl rand -hex 16) O=$(openssl rand -hex 16) S=$(openssl rand -hex 16)
    MERCHANDISER_TOKENS=mia:$M ORDER_SYSTEM_TOKENS=orders:$O STOREFRONT_TOKENS=web:$S out/main &

It listens on 127.0.0.1:8080, or on `HOST` and `PORT`. `HOSTS` lists the names that it answers to.
Here four shoppers keep a shirt in M, three of them keep a coat in L, and the fourth asks about it:

    put() { curl -X PUT "127.0.0.1:8080$2" -H "Authorization: Bearer $1" --json "$3"; }
    buy() { put $O /purchases/$1-$2 '{"shopper_id": "'$1'", "product_id": "'$2'", "size": "'$3'",
      "is_gift": false, "purchased_at": "2026-10-01T12:00:00Z",
      "window_closes_at": "2026-10-31T12:00:00Z"}'; }

    put $M /products/shirt '{"name": "Oxford shirt", "brand": "Acme", "sizes": ["S", "M", "L"]}'
    put $M /products/coat '{"name": "Pea coat", "brand": "Nord", "sizes": ["M", "L"]}'
    for name in ann bo cy di; do buy $name shirt M; done
    for name in bo cy di; do buy $name coat L; done
    curl "127.0.0.1:8080/products/coat/recommendation?shopper_id=ann" -H "Authorization: Bearer $S"

The reply is:

    {"size":"L","why_not":null,"voters":3,"votes":[
      {"size":"M","kept":0,"too_small":0,"too_large":0},
      {"size":"L","kept":3,"too_small":0,"too_large":0}]}

## Routes

| Route | Caller | What it does |
|-|-|-|
| `PUT /products/:id` | Merchandiser | Sets a product's `name`, `brand` and `sizes`, smallest first |
| `GET /products/:id` | Any of the three | Shows those |
| `PUT /cuts/:id` | Merchandiser | Sets a cut's `name`, `sizes` and `products`, as below |
| `GET /cuts/:id` | Any of the three | Shows those |
| `PUT /purchases/:id` | Order system | Records the purchase of one garment, as above |
| `PUT /purchases/:id/return` | Order system | Records its return, as in `{"reason": "too_tight"}` |
| `GET /purchases/:id` | Order system | Shows the purchase, with any `return_reason`. Its `version` and `return_version` are null where there's none |
| `GET /products/:id/recommendation?shopper_id=…` | Storefront | Gives a size and the votes |
| `GET /reports/runs-small` | Merchandiser | Lists the products that run small with their counts, worst first. For more, pass the reply's `next` as `after` |
| `GET /reports/cuts-run-small` | Merchandiser | The same for cuts, counting each buyer once for the whole cut |
| `GET /healthz` | Anyone | Says whether the server is taking requests. It doesn't ask the database |

A PUT replies with 204. Without versions the last to arrive wins, so a late retry can undo a
correction. Purchases and returns can have versions, as below, but products and cuts can't.

The reasons `too_small`, `too_tight` and `too_short` mean too small, and `too_large`, `too_loose` and
`too_long` mean too large. `damaged`, `changed_mind`, `other` and `canceled` say nothing about the
size. Report an order that never arrived as `canceled`, or it will count as kept.

## Cuts

Products that fit alike, such as the colors of one coat, can share their evidence in a cut. Here the
coat above is joined by a red one, which nobody has bought:

    put $M /products/red '{"name": "Red pea coat", "brand": "Nord", "sizes": ["M", "L", "XL"]}'
    put $M /cuts/pea '{"name": "Pea coat", "sizes": ["M", "L", "XL"], "products": ["coat", "red"]}'
    curl "127.0.0.1:8080/products/red/recommendation?shopper_id=ann" -H "Authorization: Bearer $S"

The reply is:

    {"size":"L","why_not":null,"voters":3,"votes":[
      {"size":"M","kept":0,"too_small":0,"too_large":0},
      {"size":"L","kept":3,"too_small":0,"too_large":0},
      {"size":"XL","kept":0,"too_small":0,"too_large":0}],"cut_id":"pea"}

A cut has up to 200 different products, and each PUT replaces it whole. Joining or leaving counts from
the next request, for past purchases too. After any 400, a cut's refusals come in this order, and each
names a product at fault:

| Refusal | If a product |
|-|-|
| 422 `not_in_catalog` | Is unknown |
| 409 `in_another_cut` | Is in another cut, which is named too |
| 409 `chart_mismatch` | Has a chart that isn't some or all of the cut's sizes, in the cut's order |

`PUT /products/:id` leaves a product in its cut, and gets `chart_mismatch` too if the new chart wouldn't
match. A purchase needs a size from its own product's chart. A build from before cuts ignores them, so
upgrade every copy of the server before making one.

## Numbering reports

A purchase and its return each take an optional `version`, a whole number from 1 to 9007199254740991.
Null is the same as leaving it out, and anything else gets 400. The two are numbered separately, and
numbers may be skipped. Here ann's reason is corrected, and then a late retry arrives. All get 204,
and ann gets `ruled_out`:

    buy ann coat L
    put $O /purchases/ann-coat/return '{"reason": "other", "version": 1}'
    put $O /purchases/ann-coat/return '{"reason": "too_small", "version": 2}'
    put $O /purchases/ann-coat/return '{"reason": "other", "version": 1}'

Until a version is stored, any report takes effect, so even version 1 replaces a report that had none.
After that:

| The report's version | Reply | Effect |
|-|-|-|
| Higher | 204 | It's stored, with its version |
| Lower | 204 | None |
| The same, with the same gift flag and moments, or the same reason | 204 | None |
| The same, with anything else | 409 `version_reused` | None |
| None | 409 `version_needed` | None |

The other refusals, such as 409 `id_taken`, come first whatever the version. A refused report stores
nothing, not even its version.

## How a size is chosen

A **garment** is a whole cut, with the cut's chart, or a product that's in no cut.

1. A purchase is **kept** once its window has closed, if it wasn't a gift and wasn't returned.
2. Another shopper is **comparable** if, of the other garments that both kept, they kept most in the
   same size.
3. Each of those who has an outcome with this garment has **one vote**: the size that they last
   kept, or if they kept none, the size that they last returned for its fit.
4. A return as too small speaks against that size and the smaller ones, and one as too large against
   that size and the larger ones. A size is **supported** if at least three voters kept it, and
   fewer spoke against it than kept it.
5. The shopper's own returns of this garment **rule out** every size that they speak against.
6. Of the supported sizes that are left, the one that most voters kept wins. It's withheld unless it
   has at least **a tenth** as many keepers as each supported size, including those that were ruled
   out, and no other size takes its place.
7. If no size has three keepers, the shopper gets the size that they **last kept** of this garment, in
   any of its products. That goes by `purchased_at`, and of several bought at the same moment, it's the
   largest on the garment's chart. It's withheld if their returns rule it out, it came back too small
   as their gift, or this product isn't made in it, and no earlier size takes its place.

Only a size from step 7 comes with `"based_on": "own_purchase"`, so that the page can say "You kept
this size before". The shopper still isn't one of the voters. Above, bo kept the coat in L, so for the
red one he gets:

    {"size":"L","why_not":null,"based_on":"own_purchase","voters":2,"votes":[
      {"size":"M","kept":0,"too_small":0,"too_large":0},
      {"size":"L","kept":2,"too_small":0,"too_large":0},
      {"size":"XL","kept":0,"too_small":0,"too_large":0}],"cut_id":"pea"}

If no step gives a size, `size` is null, and `why_not` is `too_few_votes` if no size has three keepers,
`ruled_out` if the shopper's own returns leave no supported size, or the winner lacks that tenth or came
back too small as their gift, `not_made` if the winner would be given but this product isn't made in it,
or `no_agreement` if the votes tie or conflict. NOTES.md has the smaller rules.

A voter's return counts at once, as an early warning, while a keep waits for its window. So a burst of
sales can change or withhold an answer for a while. If five kept M and three kept L, and then 50 buy M
and five return it as too small, the answer is L until their windows close.

## Limits

- A product has one ordered chart, on which too short is too small and too long is too large. That is
  rough for waist-and-leg sizes, where one return can rule out sizes that would have fitted.
- An id in a path, which is a product's, a cut's or a purchase's, has no slashes. Even %2F gets 400.
- Counts are exact and fresh, with no sample and no old answer. So four cores give about two answers
  a second for a product with 200,000 buyers, and a request that waits too long gets 503.
- A shopper's id must be one person's. A till's shared account has kept every size, so it can vote for
  anyone.
- Writes stay clear of slow reads only if `SQL_POOL`, the number of connections, is at least 4. It's 16
  by default.
- Postgres needs no tuning, since the server turns off `jit`, `enable_seqscan` and `enable_bitmapscan`
  for its own sessions. A pooler in transaction mode doesn't take those settings. Behind one, put
  `pgbouncer=true` in `DATABASE_URL`, and run `alter role … set jit = off`, and the same for the others.

## What's proved, and what's tested

**Proved of the choice** (steps 4 to 7, in src/sizing.stet). It's given the garment's chart, the votes,
the sizes that the product is made in, and what the shopper kept and returned. These rules hold for
whatever it's given. That it's given the right facts is only tested.
- A shopper is never offered a size that they bought for themselves and returned for its fit. Nor are
  they offered a smaller one if it was too small, or a larger one if it was too large.
- They're never offered a size that came back too small as their gift, nor one that the product isn't
  made in. Either can withhold a size, but can't lead to another.
- A size from the votes was kept by at least three voters, and fewer spoke against it than kept it.
- Whatever the shopper sent back, it has at least a tenth as many keepers as each supported size.
- Of the supported sizes that aren't ruled out, the one with the most keepers wins. If there's a tie,
  or none is left, the votes give no size.
- A reply has `based_on` just when step 7 gives its size, which is then the one that the shopper last
  kept. Step 7 changes no answer but `too_few_votes`.
- `why_not` is as described above, the votes are passed on unchanged, and `voters` is their total.

The claims for these share no helper or threshold with the code.

**Proved of the routes:**
- The recommendation's handler has the votes counted for this shopper and product, hands the count to
  that choice, and returns the choice unchanged. It asks for returns of the garment that it counted.
- Each of the three role checks lets in its own role and no other. Which role a token has, and which
  check a route asks for, are only tested.
- The compiler checks that only the four PUT handlers write to the database, apart from migrations.
- Whatever their ids, no two garments' queues have the same key, and none has the key of one of the
  server's own. That a page waits in the right queue, and how long, are only tested.

**The proofs leave out** the SQL, the code that runs it and turns its rows into those facts, and the
JSON that's sent. They don't rule out a panic. Each statement is checked against the schema.

**Only tested**, on a real Postgres:
- Finding the shopper's returns and the comparable shoppers, what each reason means, the return
  window, leaving out gifts, one vote each, and all of both reports. Besides examples, each whole
  recommendation and the reports' lists are compared with plain models, on random histories that have
  windows of several lengths, corrections with and without versions, late returns, reordered charts,
  and products that join and leave cuts.
- That the choice is given the whole garment's chart in order, the sizes that this product is made in,
  and what this shopper kept and returned, including their gifts. What they kept is left out of the
  votes.
- That a page fails if the shopper's returns can't be read, rather than answer without them.
- That a product's chart matches its cut's. Both PUTs check it in a serializable transaction, and are
  raced in a simulation and on the built server. The database doesn't check another program's writes.
- That a page sees its cut wholly before a change or wholly after it, even if it was waiting its turn.
- That only counts and the shopper's own size are shown. src/privacy.tests plays a scene in two worlds,
  and finds that only the order system can tell that a gift was kept or was too large, or what a
  voter's purchase had for its id, dates and exact reason. Nor can a merchandiser tell who sent a
  product back, or the storefront which purchase a shopper's own size came from. It doesn't compare
  timing, or try dropping a size that only a gift was bought in, which gets 409 as for any purchase.
- That a size stays withheld once its return as too small is acknowledged, through simulated crashes
  and lost calls, and while its gift flag is being corrected.
- That a size isn't said to be kept once its purchase's return is acknowledged, through simulated
  crashes and lost calls, and that a page sees a late return wholly or not at all.
- All that's said of versions above. The highest stands when reports are shuffled, repeated and raced,
  and a corrected reason outlasts a late retry through simulated crashes and lost calls.
- Every route against every role, retries, simultaneous writes, and the limits on sizes and pages.
- That a rush of pages or reports doesn't hold up the writes, nor a rush on one product or one cut the
  others' pages, and that reads stay quick when a few accounts have most of the purchases.
- That pages and reports take about as long in a shop that has outgrown Postgres's statistics as with
  fresh ones, and that neither strangers' purchases nor a garment's colors slow its page.

**Checked at run time**, by the database: a purchase is stored once, its size stays in the chart, its
window doesn't close before it was made, and no update takes its return back. Once a purchase or a
return has a version, no update lowers or removes that, or changes the gift flag, moments or reason
without raising it. A product is in one cut at most.

**Speed.** Answers are computed afresh, in a time that grows with the histories of the shopper and of
the garment's buyers. These are for two million purchases on four cores, with Postgres's default
settings, from test/large_shop.py with `SHOPPERS=200000` and test/misleading_shops.py with
`PURCHASES=2000000`:

| Read | Time |
|-|-|
| A rarely bought garment's page, in one color or 200, and even beside ten tills' accounts | 3 to 20 ms |
| 200 of those at once | 0.2 to 0.4 s |
| The page of a garment with 200,000 buyers, in one color or 200 | 1.5 s |
| Those two pages, for a shopper who has kept 2,000 products | 75 ms and 2.6 s |
| The products' report, with any `limit` | 1 to 2 s |
| The cuts' report, if every product is in a cut | 2 to 3 s |

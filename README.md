# Sizes From What You Kept

A medium in one brand is a large in another. This service tells a retailer's shoppers which size to
order, by finding others who kept the same garments in the same sizes, and seeing which size of this
one they kept. It also reports which products run small. It speaks HTTP, keeps its data in Postgres,
and has three kinds of caller:

- **Merchandisers** are the staff who look after the catalog. They list the products and their sizes,
  and read the reports.
- **The order system** records each purchase with its return window, and each return with its reason.
- **The storefront** is the retailer's web server. It asks for a size when it shows a product's page.

## Running it

You need Stet, openssl, curl 7.82 or later, and Postgres 14 or later. The examples on this page build on
each other, so run them in order, in one shell, from the project's folder.

First make the database. If your Postgres asks for a user and a password, put them in the address, as in
`postgres://user:password@localhost/sizes`.

    createdb sizes
    export DATABASE_URL=postgres://localhost/sizes

Then build the server and start it, which creates its tables. Each kind of caller has its own list of
`name:token` pairs, separated by commas, and sends its token as a bearer token. The last line waits until
the server is ready.

    stet build
    M=$(openssl rand -hex 16) O=$(openssl rand -hex 16) S=$(openssl rand -hex 16)
    export MERCHANDISER_TOKENS=mia:$M ORDER_SYSTEM_TOKENS=orders:$O STOREFRONT_TOKENS=web:$S
    tmp/main 2> server.log &
    curl -s --retry 5 --retry-connrefused 127.0.0.1:8080/healthz; echo

It listens on 127.0.0.1:8080, or on `HOST` and `PORT`. To deploy it, build out/main with `stet release`,
and set `HOSTS` to the names that it answers to.

Now ask for a size. Here four shoppers keep a shirt in M, and three of them keep a coat in L. The fourth,
Ann, looks at the coat:

    get() { curl -sS "127.0.0.1:8080$2" -H "Authorization: Bearer $1"; echo; }
    put() { curl -sS -X PUT "127.0.0.1:8080$2" -H "Authorization: Bearer $1" --json "$3"; }
    ask() { get $S "/products/$2/recommendation?shopper_id=$1"; }
    buy() { put $O /purchases/$1-$2 '{"shopper_id": "'$1'", "product_id": "'$2'", "size": "'$3'",
      "is_gift": false, "purchased_at": "2026-10-01T12:00:00Z",
      "window_closes_at": "2026-10-31T12:00:00Z"}'; }

    put $M /products/shirt '{"name": "Oxford shirt", "brand": "Acme", "sizes": ["S", "M", "L"]}'
    put $M /products/coat '{"name": "Pea coat", "brand": "Nord", "sizes": ["M", "L"]}'
    for name in ann bo cy di; do buy $name shirt M; done
    for name in bo cy di; do buy $name coat L; done
    ask ann coat

The reply is:

    {"size":"L","why_not":null,"voters":3,"votes":[
      {"size":"M","kept":0,"too_small":0,"too_large":0},
      {"size":"L","kept":3,"too_small":0,"too_large":0}]}

## How a size is chosen

A **garment** is one product, unless a merchandiser has put it in a [cut](#cuts) with others that fit
alike. Then it's the whole cut. A garment's **chart** lists its sizes, with the smallest first.

1. A purchase is **kept** once its window has closed, if it wasn't a gift and wasn't returned.
2. Another shopper is **comparable** if, of the other garments that both kept, they kept most in the
   same size.
3. Each of those who has an outcome with this garment has **one vote**: the size that they last
   kept, or if they kept none, the size that they last returned for its fit.
4. A return as too small speaks against that size and the smaller ones, and one as too large against
   that size and the larger ones. A size is **supported** if at least three voters kept it, and
   fewer spoke against it than kept it.
5. The shopper's own returns of this garment **rule out** every size that they speak against.
6. Of the supported sizes that are left, the one that most voters kept wins. It's withheld unless it
   has at least **a tenth** as many keepers as each supported size, including those that were ruled
   out. It's also withheld if it came back too small as the shopper's gift, or this product isn't made
   in it. No other size takes its place.
7. If no size has three keepers, the shopper gets the size that they **last kept** of this garment, in
   any of its products. That goes by `purchased_at`, and of several bought at the same moment, it's the
   largest on the garment's chart. It's withheld if their returns rule it out, it came back too small
   as their gift, or this product isn't made in it, and no earlier size takes its place.

Only a size from step 7 comes with `"based_on": "own_purchase"`, so that the page can say "You kept
this size before". A shopper never votes on their own size. So Bo has only two voters for the coat, and
gets the size that he kept:

    ask bo coat

The reply is:

    {"size":"L","why_not":null,"based_on":"own_purchase","voters":2,"votes":[
      {"size":"M","kept":0,"too_small":0,"too_large":0},
      {"size":"L","kept":2,"too_small":0,"too_large":0}]}

If no step gives a size, `size` is null, and `why_not` says why:

- It's `too_few_votes` if no size has three keepers.
- It's `ruled_out` if the shopper's own returns leave no supported size, or if the winner lacks that tenth
  or came back too small as their gift.
- It's `not_made` if the winner would be given, but this product isn't made in it.
- It's `no_agreement` if the votes tie or conflict.

A voter's return counts at once, as an early warning, while a keep waits for its window. So a burst of
sales can change or withhold an answer for a while. If five kept M and three kept L, and then 50 buy M
and five return it as too small, the answer is L until their windows close.

NOTES.md has the smaller rules.

## What runs small

A merchandiser can list the products that many buyers found too small. Here five more shoppers buy the
coat and send it back:

    for name in ed flo gus hal ida; do
      buy $name coat M
      put $O /purchases/$name-coat/return '{"reason": "too_tight"}'
    done
    get $M /reports/runs-small

The reply is:

    {"items":[{"product_id":"coat","name":"Pea coat","brand":"Nord",
      "buyers":8,"too_small":5,"too_large":0,"percent_too_small":62}]}

## Routes

| Route | Caller | What it does |
|-|-|-|
| `PUT /products/:id` | Merchandiser | Sets a product's `name`, `brand` and `sizes`, smallest first |
| `GET /products/:id` | Any of the three | Shows those |
| `PUT /cuts/:id` | Merchandiser | Sets a cut's `name`, `sizes` and `products` |
| `GET /cuts/:id` | Any of the three | Shows those |
| `PUT /purchases/:id` | Order system | Records the purchase of one garment, as above |
| `PUT /purchases/:id/return` | Order system | Records its return, as in `{"reason": "too_tight"}` |
| `GET /purchases/:id` | Order system | Shows the purchase, with any `return_reason`. Its `version` and `return_version` are null where there's none |
| `GET /products/:id/recommendation?shopper_id=…` | Storefront | Gives a size and the votes |
| `GET /reports/runs-small` | Merchandiser | Lists the products that run small with their counts, worst first. For more, pass the reply's `next` as `after` |
| `GET /reports/cuts-run-small` | Merchandiser | The same for cuts, counting each buyer once for the whole cut |
| `GET /healthz` | Anyone | Says whether the server is taking requests. It doesn't ask the database |

A PUT replies with 204. Without versions the last to arrive wins, so a late retry can undo a
correction. Purchases and returns can have versions, as below, but products and cuts can't.

The reasons `too_small`, `too_tight` and `too_short` mean too small, and `too_large`, `too_loose` and
`too_long` mean too large. `damaged`, `changed_mind`, `other` and `canceled` say nothing about the
size. Report an order that never arrived as `canceled`, or it will count as kept.

## Cuts

Products that fit alike, such as the colors of one coat, can share their evidence in a cut. Here the
coat above is joined by a red one, which nobody has bought:

    put $M /products/red '{"name": "Red pea coat", "brand": "Nord", "sizes": ["M", "L", "XL"]}'
    put $M /cuts/pea '{"name": "Pea coat", "sizes": ["M", "L", "XL"], "products": ["coat", "red"]}'
    ask ann red

The reply is:

    {"size":"L","why_not":null,"voters":3,"votes":[
      {"size":"M","kept":0,"too_small":0,"too_large":0},
      {"size":"L","kept":3,"too_small":0,"too_large":0},
      {"size":"XL","kept":0,"too_small":0,"too_large":0}],"cut_id":"pea"}

A cut has up to 200 different products, and each PUT replaces it whole. Joining or leaving counts from
the next request, for past purchases too. After any 400, a cut's refusals come in this order, and each
names a product at fault:

| Refusal | If a product |
|-|-|
| 422 `not_in_catalog` | Is unknown |
| 409 `in_another_cut` | Is in another cut, which is named too |
| 409 `chart_mismatch` | Has a chart that isn't some or all of the cut's sizes, in the cut's order |

`PUT /products/:id` leaves a product in its cut, and gets `chart_mismatch` too if the new chart wouldn't
match. A purchase needs a size from its own product's chart. A build from before cuts ignores them, so
upgrade every copy of the server before making one.

## Versions

The order system can number what it sends, so that a late retry can't undo a correction. A purchase and
its return each take an optional `version`, a whole number from 1 to 9007199254740991. Null is the same
as leaving it out, and anything else gets 400. The two are numbered separately, and numbers may be
skipped. Here Ann's reason is corrected, and then a late retry arrives:

    buy ann coat L
    put $O /purchases/ann-coat/return '{"reason": "other", "version": 1}'
    put $O /purchases/ann-coat/return '{"reason": "too_small", "version": 2}'
    put $O /purchases/ann-coat/return '{"reason": "other", "version": 1}'
    ask ann coat

Each PUT gets 204, and the correction stands, so she isn't offered L again:

    {"size":null,"why_not":"ruled_out","voters":3,"votes":[
      {"size":"M","kept":0,"too_small":0,"too_large":0},
      {"size":"L","kept":3,"too_small":0,"too_large":0},
      {"size":"XL","kept":0,"too_small":0,"too_large":0}],"cut_id":"pea"}

Until a version is stored, any PUT takes effect, so even version 1 replaces one that had none.
After that:

| The PUT's version | Reply | Effect |
|-|-|-|
| Higher | 204 | It's stored, with its version |
| Lower | 204 | None |
| The same, with the same gift flag and moments, or the same reason | 204 | None |
| The same, with anything else | 409 `version_reused` | None |
| None | 409 `version_needed` | None |

The other refusals, such as 409 `id_taken`, come first whatever the version. A refused PUT stores
nothing, not even its version.

## Limits

- A product has one ordered chart, on which too short is too small and too long is too large. That is
  rough for waist-and-leg sizes, where one return can rule out sizes that would have fitted.
- An id in a path, which is a product's, a cut's or a purchase's, has no slashes. Even %2F gets 400.
- Counts are exact and fresh, with no sample and no old answer. So four cores give about two answers
  a second for a product with 200,000 buyers, and a request that waits too long gets 503.
- A rush on one garment doesn't hold up the other pages, but a rush on several best sellers at once does.
- A shopper's id must be one person's. A till's shared account has kept every size, so it can vote for
  anyone.
- Writes stay clear of slow reads only if `SQL_POOL`, the number of connections, is at least 4. It's 16
  by default.
- Postgres needs no tuning, since the server turns off `jit`, `enable_seqscan` and `enable_bitmapscan`
  for its own sessions. A pooler in transaction mode doesn't take those settings. Behind one, put
  `pgbouncer=true` in `DATABASE_URL`, and run `alter role … set jit = off`, and the same for the others.

## What's proved, and what's tested

**The choice of a size is proved.** Given the votes, the product's sizes and what the shopper kept and
returned, src/sizing.stet always follows steps 4 to 7, with the right `based_on`, `why_not` and counts.
Its claims share no helper or threshold with the code. So, whatever facts it's given:

- A shopper is never offered a size that their returns rule out, one that came back too small as their
  gift, or one that the product isn't made in.
- A size from the votes has at least three keepers, more keepers than voters against it, and at least a
  tenth as many keepers as each supported size.
- A shopper is only told that they kept a size if it's the one that they last kept, and that changes no
  answer but `too_few_votes`.

**A few things around the choice are proved too.** The page's handler gives it the votes that were read
for this shopper and product, and returns its answer unchanged. Each role check lets in its own role and
no other. Only the four PUT handlers and the migrations write to the database. No two of the queues that
reads wait in have the same key.

**The proofs stop there.** They don't show that the choice is given the right facts, and they don't rule
out a panic. They leave out the SQL, the code that runs it and reads its rows, and the JSON that's sent.

**The rest is only tested,** on a real Postgres:

- Finding the facts (steps 1 to 3, the charts, and the shopper's own keeps, returns and gifts) and both
  reports are compared with plain models on random histories.
- Returns, versions and changes to cuts are raced, and put through simulated crashes and lost calls.
- Every route is tried with every role's token. Other tests check that replies don't give away a voter's
  purchase, though they don't compare how long a reply takes.
- Pages, reports and writes are timed in rushes, and reads in large shops that mislead Postgres's planner.

**The database checks some rules at every write.** A purchase is stored once, its size stays in the chart,
its window doesn't close before it was made, and its return can't be taken back. What has a version
changes only under a higher one, and a product is in one cut at most. That a product's chart matches its
cut's is checked by the server alone, and is only tested.

## Speed

Answers are computed afresh, in a time that grows with the histories of the shopper and of the garment's
buyers. These times are for two million purchases on four cores, with Postgres's default settings. The
scripts in test/ build shops of that size if you set `SHOPPERS=200000` and `PURCHASES=2000000`.

| Read | Time |
|-|-|
| A rarely bought garment's page, in one color or 200, and even beside ten tills' accounts | 3 to 20 ms |
| 200 of those at once | 0.2 to 0.4 s |
| The page of a garment with 200,000 buyers, in one color or 200 | 1.5 s |
| Those two pages, for a shopper who has kept 2,000 products | 75 ms and 2.6 s |
| The products' report, with any `limit` | 1 to 2 s |
| The cuts' report, if every product is in a cut | 2 to 3 s |

On a slower machine with four cores, the best seller's page took about twice as long.

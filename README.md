# Sizes From What You Kept

An HTTP service on Postgres that recommends a clothing size, by finding shoppers who kept the same
garments in the same sizes and seeing which size of this one they kept.

## Running it

Build it with `stet release`. Each kind of caller has its own list of `name:token` pairs, separated
by commas, and sends its token as a bearer token. The server creates its tables when it starts.

    export DATABASE_URL=postgres://localhost/sizes
    M=$(openssl rand -hex 16) O=$(openssl rand -hex 16) S=$(openssl rand -hex 16)
    MERCHANDISER_TOKENS=mia:$M ORDER_SYSTEM_TOKENS=orders:$O STOREFRONT_TOKENS=web:$S out/main &

It listens on 127.0.0.1:8080, or on `HOST` and `PORT`. `HOSTS` lists the names that it answers to.
Here four shoppers keep a shirt in M, three of them keep a coat in L, and the fourth asks about it:

    put() { curl -X PUT "127.0.0.1:8080$2" -H "Authorization: Bearer $1" --json "$3"; }
    buy() { put $O /purchases/$1-$2 '{"shopper_id": "'$1'", "product_id": "'$2'", "size": "'$3'",
      "is_gift": false, "purchased_at": "2026-10-01T12:00:00Z",
      "window_closes_at": "2026-10-31T12:00:00Z"}'; }

    put $M /products/shirt '{"name": "Oxford shirt", "brand": "Acme", "sizes": ["S", "M", "L"]}'
    put $M /products/coat '{"name": "Pea coat", "brand": "Nord", "sizes": ["M", "L"]}'
    for name in ann bo cy di; do buy $name shirt M; done
    for name in bo cy di; do buy $name coat L; done
    curl "127.0.0.1:8080/products/coat/recommendation?shopper_id=ann" -H "Authorization: Bearer $S"

The reply is:

    {"size":"L","why_not":null,"voters":3,"votes":[
      {"size":"M","kept":0,"too_small":0,"too_large":0},
      {"size":"L","kept":3,"too_small":0,"too_large":0}]}

## Routes

| Route | Caller | What it does |
|-|-|-|
| `PUT /products/:id` | Merchandiser | Sets a product's `name`, `brand` and `sizes`, smallest first |
| `GET /products/:id` | Any of the three | Shows those |
| `PUT /purchases/:id` | Order system | Records the purchase of one garment, as above |
| `PUT /purchases/:id/return` | Order system | Records its return, as in `{"reason": "too_tight"}` |
| `GET /purchases/:id` | Order system | Shows the purchase, with any `return_reason` |
| `GET /products/:id/recommendation?shopper_id=…` | Storefront | Gives a size and the votes |
| `GET /reports/runs-small` | Merchandiser | Lists the products that run small with their counts, worst first. For more, pass the reply's `next` as `after` |
| `GET /healthz` | Anyone | Says whether it's ready |

A PUT replies with 204, and is safe to repeat. The reasons `too_small`, `too_tight` and `too_short`
mean too small, and `too_large`, `too_loose` and `too_long` mean too large. `damaged`,
`changed_mind`, `other` and `canceled` say nothing about the size. Report an order that never
arrived as `canceled`, or it will count as kept.

## How a size is chosen

1. A purchase is **kept** once its window has closed, if it wasn't a gift and wasn't returned.
2. Another shopper is **comparable** if, of the other garments that both kept, they kept most in the
   same size.
3. Each of those who has an outcome with this product has **one vote**: the size that they last
   kept, or if they kept none, the size that they last returned for its fit.
4. A return as too small speaks against that size and the smaller ones, and one as too large against
   that size and the larger ones. A size is **supported** if at least three voters kept it, and
   fewer spoke against it than kept it.
5. The shopper's own returns of this product **rule out** every size that they speak against.
6. Of the supported sizes that are left, the one that most voters kept wins.

Otherwise `size` is null, and `why_not` is `too_few_votes` if no size has three keepers, `ruled_out`
if the shopper's own returns stand in the way, or `no_agreement` if the votes tie or conflict.
NOTES.md has the open questions and the smaller rules.

## What's proved, and what's tested

**Proved** (src/sizing.stet), for any counts of votes and any returns that the database finds:
- The size is never one that the shopper returned for its fit, nor a gift's that they returned as too
  small. It's larger than any that they bought for themselves and returned as too small.
- At least three voters kept it, and more voters kept it than sent it back.
- If one supported size that isn't ruled out has more keepers than the others, that's the answer, and
  otherwise there's none. A gift can withhold that size, but can't lead to another. What counts as
  supported or ruled out, beyond the two points above, is only tested.

**Only tested**, on a real Postgres: finding the shopper's returns and the comparable shoppers, the
return window, leaving out gifts, and one vote each. Those are SQL, and are checked by examples and
against a plain model on random histories. The reason in `why_not`, the report, the roles, retries
and simultaneous writes are tested by examples. Each statement is checked against the schema.

**Checked at run time**, by the database: a purchase is stored once, and its size stays in the chart.

**Speed.** Answers are computed afresh, in a time that grows with the product's buyers. With two
million purchases on four cores, a rarely bought product took 10 to 50 ms, one with 200,000 buyers
2.5 s, and the report 0.9 s (test/large_shop.py, with `SHOPPERS=200000`).

# Reviews

## 2027-01-08, of 6013402

One bug was found, a page that times out. No wrong size, wrong count, lost write or leak was found.

### Bug: pages time out when a shop's history is all under one account

**Input**, all by HTTP, on a new Postgres 15 database from `stet run`:

1. List `socks`, `shirt` and `coat`, each in M and L.
2. Record 200,000 kept purchases of socks in M for the shopper `walk-in`, as a shop would whose tills
   have put every sale so far under one id. Wait 100 s.
3. Have 5,000 new shoppers, `s0` to `s4999`, each keep a shirt and a coat in M.
4. Ask for `/products/coat/recommendation?shopper_id=s1`.

**Right answer:** M, with 4,999 voters, in well under a second. README.md says that the time grows
with the histories of the shopper and the garment's buyers, and that reads stay quick when a few
accounts have most of the purchases. Here `walk-in` bought neither a shirt nor a coat.

**What it did:** 504 after 30 s, twice, and again after another 100 s and a restart of the server.
Once `analyze purchase` was run by hand, it gave the right answer in 66 ms. It also timed out with
the walk-in sales spread over 100 products.

### For the owner to decide

README.md or NOTES.md names each of these gaps. Each was seen, and could hurt a shopper. Unless it says
otherwise, it starts from README.md's example, with the cut `pea` and a new shopper, Ed.

1. **Should voters' returns withhold a shopper's own size?** Ed kept the coat in M in 2010, and a shirt
   in S. All 20 of his comparable voters returned red in M as too small. For red, he gets M.
2. **Should a later keep lift an earlier return?** Ed returns the coat in M as `too_long`, and then
   keeps it in L. He gets `too_few_votes`. That's NOTES.md's second open question.
3. **Should a withheld own size say why?** Ed keeps red in XL, which the coat isn't made in. For the
   coat he gets `too_few_votes`, so the page can't warn him. That's NOTES.md's first open question.
4. **Should cuts and products have versions?** Ann returns red in L as too small, and gets `ruled_out`
   for the coat. A late retry of an older PUT of pea, without red, gets her offered L.
5. **Should a return that arrives before its purchase be held?** Ed's `too_small` gets 404, and then his
   purchase in M arrives. Unless the return is sent again, he's told that he kept M.
6. **Is a large cut's page quick enough?** With two million purchases, a garment with 40 buyers took
   6 ms as one product, 10 ms in 16 colors, 43 ms in 40 and 110 ms in 200. For 200 pages at once, one
   product took 0.4 s, and 200 colors 9.4 s. The cuts' ticket asked for about the same time.

Two more were seen that the owner has already settled. Without versions, a late retry of `other` gets
Ann offered the L that she returned as too small. And after his gift in L came back as too small, Ed is
still offered the M that he kept.

### What was tried, and held

- 16,410 whole replies and both reports, against a new model written from README.md and NOTES.md, on 60
  random shops with ties, gifts, open windows, gaps in charts and changing cuts.
- About 40 odd texts as sizes and as ids, such as `NULL`, quotes, braces, `%2F` and emoji. Moments from
  the year 0 to 9999, with offsets, nanoseconds and a leap second. A window closing between two requests.
- Bad and extreme versions, repeated fields, and every route with each role, a wrong token and none.
- Paging both reports through 215 rows with many ties and long ids, 1, 7 and 100 at a time.
- 64 writers at once. Races for one purchase id, of two cuts for one product, of a purchase against
  dropping its size, and of versions across two copies of the server.
- Killing the server three times while it was writing. All 2,579 acknowledged returns were there.
- With two million purchases: writes during rushes of up to 8,000 reports or 2,500 pages, other pages
  during a rush on a best seller, and a shopper with 300,000 purchases in 25,000 cuts (5 s at worst).

## 2027-01-08, a second review, of 74459aa

The code is the same as above. Two more bugs were found, and both are timeouts. No wrong size, wrong
count, lost write or leak was found.

### Bug 1: the report times out in a shop that began with one product

**Input**, all by HTTP, on new tables in Postgres 15 from `stet run`:

1. List `p0` in S, M and L, and put it in a cut of its own, `c0`. Send both PUTs 60 times, as a catalog
   feed would that repeats itself. Wait 100 s.
2. List `p1` to `p44`, each once, and each in a cut of its own.
3. Record two million purchases in M, four for each shopper, of products drawn at random. Return each
   shopper's first as `too_small`. Wait 75 s.
4. Ask for `/reports/runs-small`.

**Right answer:** all 45 products, in a second or two. README.md gives 1.1 s for two million purchases.

**What it did:** 504 after 30 s, twice, and again after a restart of the server. It did the same after
`analyze purchase`, which is what ended the first review's bug. Once `analyze product` was run by hand,
it listed the 45 in 1.6 s. With the first million purchases it had taken 21 s.

The cuts' report took 5.7 s there, and 3 s once its tables were analyzed. In two smaller shops that
began with one cut, it took about 2 s when paged with `limit=1`, against 0.06 s with no limit.

### Bug 2: a rush on a cut whose id is `lookups` holds up every product's page

That id is allowed, though few shops would choose it.

**Input:**

1. Fill a shop with two million purchases, much as test/large_shop.py does, so that `jeans` has 200,000
   buyers and `p1900` has few.
2. Put `jeans` alone in the cut `lookups`.
3. Have 100 callers keep asking for the jeans' page for 8 s. Half a second in, ask for `p1900`'s.

**Right answer:** `p1900`'s page, at once. README.md says that a rush on one cut doesn't hold up the
others' pages. With the cut named `denim`, the slowest of those pages took 48 ms.

**What it did:** it took 24.6 s in one run, and got 503 after 25 s in another. With only eight callers,
it took up to 2.2 s. Writes weren't held up.

### For the owner to decide

Each of these was seen, and follows from what README.md or NOTES.md says.

1. **Should three keepers be enough when nearly everyone kept another size?** Of Ann's 103 voters, 100
   kept the jeans in L and 3 in XS. She returns L as `too_long`, and is then offered XS.
2. **Should an account that kept every size be comparable with everyone?** A till's account kept the
   shirt in S, M and L, and the coat in M. It votes on the coat both for Ann, who wears M, and for Ed, who
   wears S. So by the rules, three such accounts are enough to give a size.
3. **Should Postgres's `jit` be off?** README.md names its cost for a cut of 200 colors, but a product in
   no cut can pay it too. With two million purchases under ten tills' accounts, freshly analyzed, a coat
   with 300 other buyers took 0.8 s, and 100 of its pages at once took 24 s. With `jit` off, they took
   8 ms and 0.2 s.
4. **Should `SQL_POOL` be at least 4?** With 1, 2 or 3, a purchase waited up to 2 s behind pages and
   reports, though all were recorded. With 4 or 5, it took 6 ms at most.

### What was tried, and held

- Importing and resending 2,000 products and 400 cuts, 4, 16 and 64 at a time. None was refused.
- Rushes whose callers hang up after 0.1 to 0.3 s, on pages and on the report, and rushes on 3 and on 23
  best sellers and on unknown products. No write took over 0.5 s, and other pages took up to 5.3 s. In
  the rush on 23, five of 716 pages got 504 at 30 s, rather than 503 at 25 s.
- 67 random shops whose tables were analyzed before the catalog grew, which is how bug 1 was found.
- Upgrading the data of a build from before versions, with three copies starting at once. That build,
  still running, couldn't undo a numbered return. A dump and restore kept the versions.
- Cutting the database's connections twice a second under 12 callers. All 7,400 acknowledged returns
  were there, and none of those shoppers was then offered a size.
- NUL and bad UTF-8 in a path and a query, a repeated `shopper_id`, misspelled fields, a body cut short,
  a cursor cut short or from the other report, and sending a purchase back as GET shows it.

## Since those reviews

The three bugs above are fixed. So are the large cut's page (the first review's question 6), the size
that hardly anyone kept and `jit` (the second's questions 1 and 3). The owner settled the other questions
as built, and README.md gives the second review's 2 and 4 as limits.

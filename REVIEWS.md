# Reviews

## 2027-01-08, of 6013402

One bug was found, a page that times out. No wrong size, wrong count, lost write or leak was found.

### Bug: pages time out when a shop's history is all under one account

**Input**, all by HTTP, on a new Postgres 15 database from `stet run`:

1. List `socks`, `shirt` and `coat`, each in M and L.
2. Record 200,000 kept purchases of socks in M for the shopper `walk-in`, as a shop would whose tills
   have put every sale so far under one id. Wait 100 s.
3. Have 5,000 new shoppers, `s0` to `s4999`, each keep a shirt and a coat in M.
4. Ask for `/products/coat/recommendation?shopper_id=s1`.

**Right answer:** M, with 4,999 voters, in well under a second. README.md says that the time grows
with the histories of the shopper and the garment's buyers, and that reads stay quick when a few
accounts have most of the purchases. Here `walk-in` bought neither a shirt nor a coat.

**What it did:** 504 after 30 s, twice, and again after another 100 s and a restart of the server.
Once `analyze purchase` was run by hand, it gave the right answer in 66 ms. It also timed out with
the walk-in sales spread over 100 products.

### For the owner to decide

README.md or NOTES.md names each of these gaps. Each was seen, and could hurt a shopper. Unless it says
otherwise, it starts from README.md's example, with the cut `pea` and a new shopper, Ed.

1. **Should voters' returns withhold a shopper's own size?** Ed kept the coat in M in 2010, and a shirt
   in S. All 20 of his comparable voters returned red in M as too small. For red, he gets M.
2. **Should a later keep lift an earlier return?** Ed returns the coat in M as `too_long`, and then
   keeps it in L. He gets `too_few_votes`. That's NOTES.md's second open question.
3. **Should a withheld own size say why?** Ed keeps red in XL, which the coat isn't made in. For the
   coat he gets `too_few_votes`, so the page can't warn him. That's NOTES.md's first open question.
4. **Should cuts and products have versions?** Ann returns red in L as too small, and gets `ruled_out`
   for the coat. A late retry of an older PUT of pea, without red, gets her offered L.
5. **Should a return that arrives before its purchase be held?** Ed's `too_small` gets 404, and then his
   purchase in M arrives. Unless the return is sent again, he's told that he kept M.
6. **Is a large cut's page quick enough?** With two million purchases, a garment with 40 buyers took
   6 ms as one product, 10 ms in 16 colors, 43 ms in 40 and 110 ms in 200. For 200 pages at once, one
   product took 0.4 s, and 200 colors 9.4 s. The cuts' ticket asked for about the same time.

Two more were seen that the owner has already settled. Without versions, a late retry of `other` gets
Ann offered the L that she returned as too small. And after his gift in L came back as too small, Ed is
still offered the M that he kept.

### What was tried, and held

- 16,410 whole replies and both reports, against a new model written from README.md and NOTES.md, on 60
  random shops with ties, gifts, open windows, gaps in charts and changing cuts.
- About 40 odd texts as sizes and as ids, such as `NULL`, quotes, braces, `%2F` and emoji. Moments from
  the year 0 to 9999, with offsets, nanoseconds and a leap second. A window closing between two requests.
- Bad and extreme versions, repeated fields, and every route with each role, a wrong token and none.
- Paging both reports through 215 rows with many ties and long ids, 1, 7 and 100 at a time.
- 64 writers at once. Races for one purchase id, of two cuts for one product, of a purchase against
  dropping its size, and of versions across two copies of the server.
- Killing the server three times while it was writing. All 2,579 acknowledged returns were there.
- With two million purchases: writes during rushes of up to 8,000 reports or 2,500 pages, other pages
  during a rush on a best seller, and a shopper with 300,000 purchases in 25,000 cuts (5 s at worst).
